import ./exhaustive { all_solutions, is_solution }
import ./samples { fingerprint, level_at, level_count }
import ./solver { solve }

expect recipes.size == foam_count
expect chapter_of(4) == :lessons and chapter_of(5) == :suds and chapter_of(36) == :spindrift

// Players' links and saved progress rely on these. If one differs, put the foam back as it was, and
// don't change its line. A new foam adds a line at the end.
const released: List<(FoamNumber, Text)> = [
  (1, "cf128231"),
  (2, "1bfd47a8"),
  (3, "93504125"),
  (4, "dc5ba408"),
  (5, "8be8d24f"),
  (6, "41e882d1"),
  (7, "d8b1345b"),
  (8, "ce5336dc"),
  (9, "de819d9d"),
  (10, "7c055ef8"),
  (11, "89258371"),
  (12, "22a673d3"),
  (13, "094eadc7"),
  (14, "42488c9d"),
  (15, "b060f707"),
  (16, "e594b833"),
  (17, "37cb3aae"),
  (18, "c8df4e99"),
  (19, "f1f7b7f7"),
  (20, "13653c70"),
  (21, "24748d0c"),
  (22, "cd9c7bcf"),
  (23, "342cd2b2"),
  (24, "0185b11e"),
  (25, "4645e6e0"),
  (26, "76e9a2eb"),
  (27, "7ff9e8c3"),
  (28, "79f0c5b8"),
  (29, "44e66093"),
  (30, "12b1888d"),
  (31, "9c6a08dc"),
  (32, "39525777"),
  (33, "05ec84db"),
  (34, "6120413a"),
  (35, "16efab8d"),
  (36, "a2e75823"),
]

test "each number is still the foam that it was released as" {
  number = each(1..=foam_count)
  expect released.size == foam_count
  expect released[number - 1] == (number, fingerprint([load(number).puzzle]))
}

test "the chapters hold every foam once, in order" {
  var next = 1
  for chapter in Chapter.all {
    for number in chapter.first..=chapter.last {
      expect number == next and chapter_of(number) == chapter
      next += 1
    }
  }

  expect next == foam_count + 1
}

test "every foam can be solved without a guess" {
  puzzle = level_at(each(1..=level_count)).puzzle
  expect solve(puzzle) is some(solution) and is_solution(puzzle, solution)
}

test "a full search finds just one solution to each lesson" {
  expect all_solutions(load(each(1..=4)).puzzle).size == 1
}

test "every wall and cell of every foam can be pointed at" {
  foam = level_at(each(1..=level_count)).foam
  for wall in 0..foam.walls.size { expect foam.wall_near(foam.middle(wall)) == wall }
  for cell in 0..foam.cells.size {
    expect foam.cell_at(foam.center(cell)) == cell and foam.wall_near(foam.center(cell)) is none
  }
}
