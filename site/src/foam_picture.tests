import test_tabs { TestColor, css, wait }
import ./grids { scribbled }
import ./playing { Player, play }
import ./samples { level_at, level_count }

test "in every foam, a bubble is red just when it's crowded" {
  number = each(1..=level_count)
  level = level_at(number)
  board = scribbled(level.puzzle, each(0, 2) * level.puzzle.walls.size, number)
  for bubble in Set.of(board.bubble_of) {
    color = soap_of(level, board, bubble)
    is_red = color.chroma > 0.1 and not (60.0 < color.hue < 345.0)
    expect is_red == neighbors.is_crowded(board, bubble)
  }
}

// These have nothing else drawn near them.
fn walls_between_blanks(level: Level) -> List<Int> {
  puzzle = level.puzzle
  List.filled_by(puzzle.walls.size, wall => wall).filter(wall => {
    not puzzle.is_numbered(puzzle.walls[wall].a) and not puzzle.is_numbered(puzzle.walls[wall].b)
  })
}

// The opacity at each tenth of a CSS pixel across a wall, over the 1.6 pixels in its middle.
fn section(player: Player, wall: Int) -> List<Int> {
  (from, to) = player.level.foam.ends(wall)
  pixels_long = player.pixel(from).distance_to(player.pixel(to))
  step = to.minus(from).turned().times(0.1 / pixels_long)
  places = List.filled_by(16, i => player.level.foam.middle(wall).plus(step.times(F64(i) - 7.5)))
  player.colors(places).map(color => color.a)
}

// The mean width of these walls in CSS pixels, to the nearest tenth.
fn width_of(player: Player, walls: [Int]) -> F64 {
  sections = walls.map(wall => section(player, wall))
  tenths = sections.sum(alphas => F64(alphas.sum()) / F64(alphas.max() else 0))
  (tenths / F64(walls.size)).round() / 10.0
}

test "on a phone, the largest foam's faint walls are a pixel wide" with test_tabs {
  player = play(36)
  player.tab.resize(390, 664, pixel_ratio: 5.0)
  wait(1s)
  expect width_of(player, walls_between_blanks(player.level)[..5]) >= 1.0
}

test "with cells of any size, a faint wall is a pixel wide or more, and a kept one is far bolder"
    with test_tabs {
  set_time_limit(120s)
  foam = each(2, 13, 21, 31)
  player = play(foam)
  walls = walls_between_blanks(player.level)
  (kept, faint) = (walls[0], walls[1..])
  player.save(foam, Board(player.level.puzzle).with_mark(kept, :kept))
  for (width, height) in [(640, 360), (390, 664), (1366, 625)] {
    player.tab.resize(width, height, pixel_ratio: 5.0)
    wait(1s)
    expect width_of(player, faint[..min(faint.size, 5)]) >= 1.0
    expect section(player, faint[0]).all(alpha => alpha < 128)
    expect section(player, kept).all(alpha => alpha == 255)
  }
}

// A stripe runs through the middle of a cell that's shut off.
fn striped_cells(player: Player) -> List<Int> {
  wait(1s)
  puzzle = player.level.puzzle
  colors = player.colors(puzzle.cells().map(cell => player.cell(cell)))
  puzzle.cells().filter(cell => {
    color = colors[cell]
    not puzzle.is_numbered(cell) and color.a > 100 and color.b > color.g > color.r
  })
}

fn keep_three_walls(player: Player, cell: Int) {
  beside = player.level.puzzle.walls.filter_map(wall => wall.across_from(cell))
  expect beside.size == 3 and not player.level.puzzle.is_numbered(cell)
  player.tab.click("Keep")
  for other in beside { player.click(player.wall(cell, other)) }
}

test "a cell that kept walls shut off is striped, until one is taken back" with test_tabs {
  set_time_limit(120s)
  player = play(22)
  rightmost = player.level.puzzle.cells().max_by(cell => player.cell(cell).x) else 0
  keep_three_walls(player, rightmost)
  expect striped_cells(player) == [rightmost] and player.red_cells() == []
  expect player.status() == "Kept walls shut 1 cell off from every number."
  expect player.tab.count(css("#status .trouble")) == 0
  expect player.tab.texts(css("#contacts")) == ["9 settled + 1 to a ? · 26 in the answer"]
  player.tab.click("Undo")
  expect striped_cells(player) == [] and player.status() == "21 cells still need a number."
}

test "a cell that's shut off is still striped while the status tells of crowding" with test_tabs {
  player = play(1)
  upper_left = [2, 5, 6].min_by(cell => player.cell(cell).x + player.cell(cell).y) else 0
  keep_three_walls(player, upper_left)
  expect striped_cells(player) == [upper_left] and player.red_cells().size == 2
  expect player.status() == "2 red bubbles are crowded: they touch too many others."
  expect player.tab.texts(css("#contacts")) == ["3 settled + 2 to a ? · 3 in the answer"]
}

test "a crowded bubble is red until the cell is let go" with test_tabs {
  player = play(1)
  player.drag([0, 5])
  expect player.status() == "2 red bubbles are crowded: they touch too many others."
  expect player.red_cells() == [0, 3]
  player.click(player.cell(5))
  expect player.status() == "3 cells still need a number."
  expect player.red_cells() == []
}

test "two blank cells that are kept apart crowd a 1, though either could join its other neighbor"
    with test_tabs {
  player = play(2)
  extra_dot = player.cell(7).plus(Point { y: player.level.grain() * 0.26 })
  player.tab.click("Keep")
  for (a, b) in [(7, 3), (7, 8)] { player.click(player.wall(a, b)) }
  expect player.status() == "4 cells still need a number." and player.color(extra_dot).a < 255
  player.click(player.wall(3, 8))
  expect player.status() == "The red 1 is crowded: it touches 2 different bubbles."
  expect player.red_cells() == [7]
  expect player.color(extra_dot) == TestColor { r: 255, g: 107, b: 107, a: 255 }
  expect player.tab.texts(css(".network li"))[4] == "A 1 has 2"
}

test "a number has a lit dot for each settled neighbor" with test_tabs {
  player = play(3)
  reach = player.level.grain() * 0.26
  dots = [-90.0, 30.0, 150.0].map(
    degrees => player.cell(6).plus(Point.at_angle(degrees.to_radians(), reach))
  )
  expect dots.map(dot => player.color(dot).a == 255) == [true, true, false]
  player.drag([6, 7])
  expect dots.all(dot => player.color(dot).a == 255)
}
