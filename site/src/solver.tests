import ./exhaustive { all_solutions }
import ./grids { grid }

expect solve(grid("11.")) == some([0, 1, 1])

test "a puzzle with two solutions, or with none, isn't solved" {
  expect all_solutions(grid("1.1")).size == 2 and solve(grid("1.1")) is none
  expect all_solutions(grid("12.")).is_empty() and solve(grid("12.")) is none
}

test "a step names the bubbles that force it" {
  puzzle = grid("121/...")
  expect steps(puzzle, [0, 1, 2, 0, 4, 2]) == [Step { cell: 4, bubble: 1, crowded: [0], short: [] }]
}

test "whatever is solved has that solution and no other" {
  symbols = ".123"
  var solved = 0
  for code in 0..4096 {
    cells = List.filled_by(6, i => "{Char(symbols[(code >> (2 * i)) & 3])}")
    puzzle = grid("{cells[..3].join("")}/{cells[3..].join("")}")
    solution = solve(puzzle) else continue
    expect all_solutions(puzzle) == [solution]
    solved += 1
  }

  expect solved > 0
}
