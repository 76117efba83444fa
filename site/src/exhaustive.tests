// A slow, plain search for every solution, which shares no code with the board or the solver.
import ./puzzle { Puzzle }

pub fn all_solutions(puzzle: Puzzle) -> List<List<Int>> { completions(puzzle, []) }

fn completions(puzzle: Puzzle, owner: [Int]) -> List<List<Int>> {
  cell = owner.size
  if cell == puzzle.cell_count() {
    return if is_solution(puzzle, owner) { [owner] } else { [] }
  }

  choices: List<Int> = if puzzle.is_numbered(cell) { [cell] } else { puzzle.numbered_cells() }
  choices.flat_map(choice => completions(puzzle, owner + [choice]))
}

pub fn is_solution(puzzle: Puzzle, owner: [Int]) -> Bool {
  puzzle.numbered_cells().all(home => {
    owner[home] == home
      and puzzle.numbers[home] == neighbors_of(puzzle, owner, home).size
      and is_in_one_piece(puzzle, owner, home)
  })
}

pub fn neighbors_of(puzzle: Puzzle, owner: [Int], home: Int) -> Set<Int> {
  var found = Set<Int>()
  for wall in puzzle.walls {
    if owner[wall.a] == home and owner[wall.b] != home { found.add(owner[wall.b]) }
    if owner[wall.b] == home and owner[wall.a] != home { found.add(owner[wall.a]) }
  }

  found
}

fn is_in_one_piece(puzzle: Puzzle, owner: [Int], home: Int) -> Bool {
  var piece = Set.of([home])
  for _ in owner {
    for wall in puzzle.walls {
      if piece.has(wall.a) and owner[wall.b] == home { piece.add(wall.b) }
      if piece.has(wall.b) and owner[wall.a] == home { piece.add(wall.a) }
    }
  }

  piece.size == owner.count(bubble => bubble == home)
}

// Every way in which the numbered bubbles could grow over the loose cells, whatever their counts.
pub fn all_growths(puzzle: Puzzle, bubble_of: [Int]) -> List<List<Int>> {
  var stages: List<List<Int>> = [bubble_of]
  for _ in 0..bubble_of.count(bubble => not puzzle.is_numbered(bubble)) {
    var next = Set<List<Int>>()
    for stage in stages {
      for wall in puzzle.walls {
        for (from, to) in [(wall.a, wall.b), (wall.b, wall.a)] {
          if not puzzle.is_numbered(stage[from]) or puzzle.is_numbered(stage[to]) { continue }
          var grown = copy stage
          grown[to] = stage[from]
          next.add(grown)
        }
      }
    }

    stages = next.keys()
  }

  stages
}
