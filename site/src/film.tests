import ./grids { scribbled }
import ./samples { level_at, level_count }
import ./solver { solve }

fn check_outlines(film: Film, foam: Foam, bubble_of: [Int]) {
  for skin in film.skins {
    for cell, bubble in bubble_of {
      loops_round_it = film.outlines(skin).count(outline => foam.center(cell).is_inside(outline))
      expect (loops_round_it % 2 == 1) == (bubble == skin.bubble)
    }
  }
}

test "each bubble's outline holds its own cells and no others" {
  level = level_at(each(1..=level_count))
  solution = solve(level.puzzle) else panic("every foam has a solution")
  film = Film(level.foam, solution)
  expect film.skins.size == level.puzzle.numbered_cells().size
  check_outlines(film, level.foam, solution)
}

test "so does that of any bubble that a player makes on the way" {
  number = each(1..=level_count)
  level = level_at(number)
  bubble_of = scribbled(level.puzzle, 2 * level.puzzle.walls.size, number).bubble_of
  film = Film(level.foam, bubble_of)
  expect film.skins.size == Set.of(bubble_of).size
  check_outlines(film, level.foam, bubble_of)
}
