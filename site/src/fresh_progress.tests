import ./grids { grid, played }

const recipe = Recipe(1000007, "1.3...3111.....")

fn suds(number: FreshNumber) -> Name { Name { size: :suds, number } }

type Stage = unmarked | kept | solved

fn board_at(stage: Stage) -> Board {
  match stage {
    :unmarked => played("11.")
    :kept => played("11.", kept: [(1, 2)])
    :solved => played("11.", popped: [(1, 2)])
  }
}

type FewNumbers = Int where 1 <= it <= 8

test "what's saved agrees with a plain list of the moves" (moves: List<(Bool, FewNumbers, Stage)>) {
  var progress = FreshProgress {}, log = List<(Name, Stage)>()
  for (is_suds, number, stage) in moves {
    name = Name { size: if is_suds { :suds } else { :froth }, number }
    progress.note(name, recipe, board_at(stage))
    log.insert(0, (name, stage))
  }

  progress = json.decode<FreshProgress>(json.encode(progress))
  names = Set.of(log.map(move => move.0)).keys()
  expect progress.recent == names[..min(names.size, 12)]
  expect progress.solved_count() == names.count(name => log.has((name, Stage.solved)))
  for name in names + [suds(9)] {
    latest = log.first_where(move => move.0 == name)?.1 else Stage.unmarked
    expect progress.board_for(name, grid("11.")) == board_at(latest)
  }
}

test "a foam that drops off the shelf keeps its marks, and stays solved" {
  var progress = FreshProgress {}
  for number in 1..=13 { progress.note(suds(number), recipe, board_at(:solved)) }
  expect progress.recent == List.filled_by(12, i => suds(13 - i)) and progress.solved_count() == 13
  expect progress.board_for(suds(1), grid("11.")) == board_at(:solved)
}

test "an unplayed name is found past those with a move, even one that was taken back" {
  var progress = FreshProgress {}
  for number in [1, 999998, 999999] { progress.note(suds(number), recipe, board_at(:unmarked)) }
  expect progress.unplayed_from(:suds, 999997) == suds(999997)
  expect progress.unplayed_from(:suds, 999998) == suds(2)
  expect progress.unplayed_from(:froth, 1) == Name { size: :froth, number: 1 }
}

test "saved marks or a recipe that don't suit the foam are ignored" {
  var progress = FreshProgress {}
  marks = each("p", "pp", "ppp")
  for name in [suds(7), suds(8), Name { size: :froth, number: 7 }] {
    progress.played[name] = Played { recipe, marks, is_solved: false }
    expect progress.board_for(name, grid("1.1")) == played("1.1")
    expect (progress.recipe_for(name) is not none) == (name == suds(7))
  }
}
