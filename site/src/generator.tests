import ./exhaustive { all_solutions }
import ./level { Level }

test "a generated puzzle has exactly one solution, and the solver finds it" {
  seed = each(1..13)
  recipe = generate(9, 4, seed)

  // Trying every way to number the tenth foam showed that it has no such puzzle.
  expect (recipe is none) == (seed == 10)
  puzzle = Level(recipe else return).puzzle
  expect puzzle.numbered_cells().size <= 4
  expect all_solutions(puzzle) == [solve(puzzle) else []]
}

expect generate(15, 6, 104) == Recipe(104, "3.1.2...14..1..")
