import test_tabs { css, wait }
import ./catalog { foam_count, load }
import ./grids { scribbled }
import ./playing { Player, play }

test "in every foam, a bubble is red just when it's crowded" {
  number = each(1..=foam_count)
  level = load(number)
  board = scribbled(level.puzzle, each(0, 2) * level.puzzle.walls.size, number)
  for bubble in Set.of(board.bubble_of) {
    color = soap_of(level, board, bubble)
    is_red = color.chroma > 0.1 and not (60.0 < color.hue < 345.0)
    expect is_red == neighbors.is_crowded(board, bubble)
  }
}

// These have nothing else drawn near them.
fn walls_between_blanks(level: Level) -> List<Int> {
  puzzle = level.puzzle
  List.filled_by(puzzle.walls.size, wall => wall).filter(wall => {
    not puzzle.is_numbered(puzzle.walls[wall].a) and not puzzle.is_numbered(puzzle.walls[wall].b)
  })
}

// The opacity at each tenth of a CSS pixel across a wall, over the 1.6 pixels in its middle.
fn section(player: Player, wall: Int) -> List<Int> {
  (from, to) = player.level.foam.ends(wall)
  step = to.minus(from).turned().times(0.1 / from.distance_to(to))
  middle = player.pixel(player.level.foam.middle(wall))
  List.filled_by(16, i => {
    pixel = middle.plus(step.times(F64(i) - 7.5))
    player.tab.color_at(css("#foam"), pixel.x, pixel.y).a
  })
}

// The mean width of these walls in CSS pixels, to the nearest tenth.
fn width_of(player: Player, walls: [Int]) -> F64 {
  sections = walls.map(wall => section(player, wall))
  tenths = sections.sum(alphas => F64(alphas.sum()) / F64(alphas.max() else 0))
  (tenths / F64(walls.size)).round() / 10.0
}

test "on a phone, the largest foam's faint walls are a pixel wide" with test_tabs {
  player = play(36)
  player.tab.resize(390, 664, pixel_ratio: 5.0)
  wait(1s)
  expect width_of(player, walls_between_blanks(player.level)[..5]) >= 1.0
}

test "with cells of any size, a faint wall is a pixel wide or more, and a kept one is far bolder"
    with test_tabs {
  set_time_limit(120s)
  foam = each(2, 13, 21, 31)
  player = play(foam)
  walls = walls_between_blanks(player.level)
  (kept, faint) = (walls[0], walls[1..])
  player.save(foam, Board(player.level.puzzle).with_mark(kept, :kept))
  for (width, height) in [(640, 360), (390, 664), (1366, 625)] {
    player.tab.resize(width, height, pixel_ratio: 5.0)
    wait(1s)
    expect width_of(player, faint[..min(faint.size, 5)]) >= 1.0
    expect section(player, faint[0]).all(alpha => alpha < 128)
    expect section(player, kept).all(alpha => alpha == 255)
  }
}
