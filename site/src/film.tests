import ./catalog { foam_count, load }
import ./solver { solve }

test "each bubble's outline holds its own cells and no others" {
  level = load(each(1..=foam_count))
  solution = solve(level.puzzle) else panic("every foam has a solution")
  film = Film(level.foam, solution)
  expect film.skins.size == level.puzzle.numbered_cells().size
  for skin in film.skins {
    for cell, bubble in solution {
      loops_round_it =
        film.outlines(skin).count(outline => level.foam.center(cell).is_inside(outline))
      expect (loops_round_it % 2 == 1) == (bubble == skin.bubble)
    }
  }
}
