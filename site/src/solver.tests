import random
import ./catalog { foam_count, load }
import ./exhaustive { all_growths, all_solutions, neighbors_of }
import ./foam { Foam }
import ./grids { grid }
import ./puzzle { Wall }

expect solve(grid("11.")) == some([0, 1, 1])

test "a puzzle with two solutions, or with none, isn't solved" {
  expect all_solutions(grid("1.1")).size == 2 and solve(grid("1.1")) is none
  expect all_solutions(grid("12.")).is_empty() and solve(grid("12.")) is none
}

test "a step names the bubbles that force it" {
  puzzle = grid("121/...")
  expect steps(puzzle, [0, 1, 2, 0, 4, 2]) == [Step { cell: 4, bubble: 1, crowded: [0], short: [] }]
}

test "whatever is solved has that solution and no other" {
  symbols = ".123"
  var solved = 0
  for code in 0..4096 {
    cells = List.filled_by(6, i => "{Char(symbols[(code >> (2 * i)) & 3])}")
    puzzle = grid("{cells[..3].join("")}/{cells[3..].join("")}")
    solution = solve(puzzle) else continue
    expect all_solutions(puzzle) == [solution]
    solved += 1
  }

  expect solved > 0
}

// Grows bubbles at random from the first cells of a foam, and gives every stage of their growth.
fn random_growth(walls: [Wall], cells: Size, bubbles: Int, seed: Int) -> List<List<Int>> {
  var rng = random.new(seed)
  var owner = List.filled_by(cells, cell => cell)
  var stages: List<List<Int>> = [owner]
  while rng.choice(walls.filter(wall => (owner[wall.a] < bubbles) != (owner[wall.b] < bubbles)))
      is some(wall) {
    if owner[wall.a] < bubbles {
      owner[wall.b] = owner[wall.a]
    } else {
      owner[wall.a] = owner[wall.b]
    }

    stages.push(owner)
  }

  stages
}

// The puzzle that has this answer, and perhaps others.
fn numbered_for(walls: [Wall], answer: [Int]) -> Puzzle {
  blank = Puzzle { numbers: List.filled(answer.size, none), walls }
  numbers = blank.cells().map(cell => if answer[cell] == cell {
    some(Int(neighbors_of(blank, answer, cell).size))
  } else {
    none
  })

  Puzzle { numbers, walls }
}

// These foams are too large to search, so each is checked against the answer that it was made from.
test "no step ever rules out a solution" {
  set_time_limit(120s)
  seed = each(0..40)
  walls = Foam(30, seed).walls
  stages = random_growth(walls, 30, 12, seed)
  answer = stages[stages.size - 1]
  puzzle = numbered_for(walls, answer)
  offered = stages.flat_map(stage => steps(puzzle, stage))
  expect not offered.is_empty() and offered.all(step => answer[step.cell] == step.bubble)
}

// How many more neighbors than its number this bubble has.
fn excess(puzzle: Puzzle, owner: [Int], bubble: Int) -> Int {
  Int(neighbors_of(puzzle, owner, bubble).size)
    - (puzzle.numbers[bubble] else panic("it has a number"))
}

// Checks each step's reason against every way to go on from here, and returns the steps.
fn checked_steps(puzzle: Puzzle, bubble_of: [Int]) -> List<Step> {
  endings = all_growths(puzzle, bubble_of)
  offered = steps(puzzle, bubble_of)
  for step in offered {
    var crowded = Set<Int>(), short = Set<Int>()
    for rival in puzzle.numbered_cells() {
      theirs = endings.filter(owner => owner[step.cell] == rival)
      if rival == step.bubble or theirs.is_empty() { continue }
      over = step.crowded.filter(ringed => theirs.all(owner => excess(puzzle, owner, ringed) > 0))
      under = step.short.filter(ringed => theirs.all(owner => excess(puzzle, owner, ringed) < 0))
      expect over.size + under.size > 0
      for ringed in over { crowded.add(ringed) }
      for ringed in under { short.add(ringed) }
    }

    // No number is ringed for nothing.
    expect crowded.size == step.crowded.size and short.size == step.short.size
  }

  offered
}

test "a step's reason is true however the bubbles go on to grow" {
  set_time_limit(120s)
  var offered = List<Step>()
  for seed in 0..40 {
    walls = Foam(13, seed).walls
    stages = random_growth(walls, 13, 6, seed)
    puzzle = numbered_for(walls, stages[stages.size - 1])
    for stage in stages { offered.append(checked_steps(puzzle, stage)) }
  }

  expect offered.any(step => step.crowded.size > 1) and offered.any(step => step.short.size > 1)
  expect offered.any(step => step.crowded.is_empty() and step.short.is_empty())
}

test "so are the reasons for the last seven cells of every foam" {
  set_time_limit(120s)
  puzzle = load(each(1..=foam_count)).puzzle
  var stage = puzzle.cells()
  for loose in reverse 1..=puzzle.numbers.count(number => number is none) {
    offered = if loose <= 7 { checked_steps(puzzle, stage) } else { steps(puzzle, stage) }
    stage[offered[0].cell] = offered[0].bubble
  }
}
