import test_tabs { TestColor, css, wait }
import ./board { Board }
import ./grids { scribbled, solved }
import ./playing { Player, play }
import ./point { Point }

with test_tabs

test "the gallery lists every foam, marks those that are solved, and opens any" {
  player = play(2)
  tab = player.tab
  player.solve()
  tab.click("Next foam")
  tab.click("Foams")
  wait(1s)
  expect tab.texts(css(".shelf button")) == List.filled_by(36, i => "{i + 1}")
  expect tab.is_visible("1 of 36 solved") and tab.is_visible("Foam 2, solved")
  expect tab.texts(css(".shelf [aria-current=true]")) == ["3"]
  tab.click("Foam 13")
  expect tab.count(css("dialog")) == 0 and player.status() == "14 cells still need a number."
}

test "a foam that's left half done is still half done on coming back" {
  player = play(1)
  player.drag([4, 5])
  for step in ["Foams", "Foam 2", "Foams", "Foam 1"] { player.tab.click(step) }
  expect player.status() == "2 cells still need a number."
}

// The pictures are small, so it takes a sharp screen to see between their cells.
fn open_gallery(player: Player) {
  player.tab.resize(800, 400, pixel_ratio: 5.0)
  player.tab.click("Foams")
  wait(1s)
}

fn colors(player: Player, foam: FoamNumber, places: [Point]) -> List<TestColor> {
  canvas = "[aria-label='Foam {foam}'] canvas, [aria-label='Foam {foam}, solved'] canvas"
  half = player.tab.bounding_box(css(canvas)).width / 2.0
  places.map(place => {
    pixel = place.times(half / 1.04).plus(Point { x: half, y: half })
    player.tab.color_at(css(canvas), pixel.x, pixel.y)
  })
}

// Cells are joined just where the player has joined them, and their shade only tells which have a
// number.
fn expect_picture_of(player: Player, number: FoamNumber, board: Board) {
  foam = catalog.load(number).foam
  middles = List.filled_by(foam.walls.size, wall => foam.middle(wall))
  expect colors(player, number, middles).map(color => color.a > 0)
    == List.filled_by(foam.walls.size, wall => board.is_inside_a_bubble(wall))
  shades = colors(player, number, board.puzzle.cells().map(cell => foam.center(cell)))
  for cell, shade in shades {
    expect shade.a > 0
    expect shades.find(shade)
      == board.puzzle.cells().find_where(other => board.is_claimed(other) == board.is_claimed(cell))
  }
}

test "a new player's gallery shows every foam as separate cells" {
  set_time_limit(180s)
  player = play(1)
  open_gallery(player)
  for foam in 1..=foam_count {
    expect_picture_of(player, foam, Board(catalog.load(foam).puzzle))
  }
}

test "a foam that's half played shows the player's own bubbles, right or wrong" {
  set_time_limit(120s)
  foam = each(4, 22)
  player = play(foam)
  board = scribbled(player.level.puzzle, player.level.puzzle.walls.size / 2, foam)
  expect board.marks.has(:popped)
  player.save(foam, board)
  open_gallery(player)
  expect_picture_of(player, foam, board)
}

test "only a foam that's been solved shows its answer, rounded and in color" {
  set_time_limit(180s)
  player = play(2)
  player.tab.set_reduced_motion(true)
  player.solve()
  open_gallery(player)
  (foam, answer) = (player.level.foam, solved(player.level.puzzle))

  // Only a bubble's rim is nearly opaque.
  for i, wall in foam.walls {
    path = [wall.a, wall.b].flat_map(
      cell => List.filled_by(30, step => foam.middle(i).toward(foam.center(cell), F64(step) / 50.0))
    )
    expect colors(player, 2, path).any(color => color.a > 220) == not answer.is_inside_a_bubble(i)
  }

  soaps = colors(player, 2, answer.puzzle.numbered_cells().map(cell => foam.center(cell)))
  expect soaps.all(soap => max(soap.r, max(soap.g, soap.b)) - min(soap.r, min(soap.g, soap.b)) > 70)
  expect Set.of(soaps).size == soaps.size

  // Rounding makes a bubble bulge past the straight edges of its cells.
  beyond = Film(foam, answer.bubble_of).beads.map(bead => bead.times(1.02))
  outside = beyond.filter(place => foam.cell_at(place) is none)
  expect colors(player, 2, outside).any(color => color.a > 0)

  expect catalog.load(13).puzzle.cell_count() == 24
  for other in [1, 3, 13] {
    expect_picture_of(player, other, Board(catalog.load(other).puzzle))
  }
}
