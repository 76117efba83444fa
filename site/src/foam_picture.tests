import ./catalog { foam_count, load }
import ./grids { scribbled }

test "in every foam, a bubble is red just when it's crowded" {
  number = each(1..=foam_count)
  level = load(number)
  board = scribbled(level.puzzle, each(0, 2) * level.puzzle.walls.size, number)
  for bubble in Set.of(board.bubble_of) {
    color = soap_of(level, board, bubble)
    is_red = color.chroma > 0.1 and not (60.0 < color.hue < 345.0)
    expect is_red == neighbors.is_crowded(board, bubble)
  }
}
