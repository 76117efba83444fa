import random
import ./exhaustive { all_solutions, neighbors_of }
import ./foam { Foam }
import ./grids { grid }
import ./puzzle { Wall }

expect solve(grid("11.")) == some([0, 1, 1])

test "a puzzle with two solutions, or with none, isn't solved" {
  expect all_solutions(grid("1.1")).size == 2 and solve(grid("1.1")) is none
  expect all_solutions(grid("12.")).is_empty() and solve(grid("12.")) is none
}

test "a step names the bubbles that force it" {
  puzzle = grid("121/...")
  expect steps(puzzle, [0, 1, 2, 0, 4, 2]) == [Step { cell: 4, bubble: 1, crowded: [0], short: [] }]
}

test "whatever is solved has that solution and no other" {
  symbols = ".123"
  var solved = 0
  for code in 0..4096 {
    cells = List.filled_by(6, i => "{Char(symbols[(code >> (2 * i)) & 3])}")
    puzzle = grid("{cells[..3].join("")}/{cells[3..].join("")}")
    solution = solve(puzzle) else continue
    expect all_solutions(puzzle) == [solution]
    solved += 1
  }

  expect solved > 0
}

// Grows bubbles at random from the first cells of a foam, and gives every stage of their growth.
fn random_growth(walls: [Wall], cells: Size, bubbles: Int, seed: Int) -> List<List<Int>> {
  var rng = random.new(seed)
  var owner = List.filled_by(cells, cell => cell)
  var stages: List<List<Int>> = [owner]
  while rng.choice(walls.filter(wall => (owner[wall.a] < bubbles) != (owner[wall.b] < bubbles)))
      is some(wall) {
    if owner[wall.a] < bubbles {
      owner[wall.b] = owner[wall.a]
    } else {
      owner[wall.a] = owner[wall.b]
    }

    stages.push(owner)
  }

  stages
}

// This is what makes a solution that the solver finds the only one, on foams too large to search.
test "no step ever rules out a solution" {
  set_time_limit(120s)
  seed = each(0..40)
  walls = Foam(30, seed).walls
  stages = random_growth(walls, 30, 12, seed)
  answer = stages[stages.size - 1]
  blank = Puzzle { numbers: List.filled(30, none), walls }
  numbers = blank.cells()
    .map(cell => if cell < 12 { some(Int(neighbors_of(blank, answer, cell).size)) } else { none })
  offered = stages.flat_map(stage => steps(Puzzle { numbers, walls }, stage))
  expect not offered.is_empty() and offered.all(step => answer[step.cell] == step.bubble)
}
