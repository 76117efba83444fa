import ./exhaustive { all_solutions, is_solution }
import ./solver { solve }

expect recipes.size == foam_count
expect chapter_of(4) == :lessons and chapter_of(5) == :suds and chapter_of(36) == :spindrift

test "every foam can be solved without a guess" {
  puzzle = load(each(1..=foam_count)).puzzle
  expect solve(puzzle) is some(solution) and is_solution(puzzle, solution)
}

test "a full search finds just one solution to each lesson" {
  expect all_solutions(load(each(1..=4)).puzzle).size == 1
}

test "every wall and cell of every foam can be pointed at" {
  foam = load(each(1..=foam_count)).foam
  for wall in 0..foam.walls.size { expect foam.wall_near(foam.middle(wall)) == wall }
  for cell in 0..foam.cells.size {
    expect foam.cell_at(foam.center(cell)) == cell and foam.wall_near(foam.center(cell)) is none
  }
}
