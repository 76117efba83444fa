import test_tabs { TestColor, css, wait }
import ./board { Board }
import ./blower
import ./foam { Foam }
import ./fresh { Name }
import ./grids { scribbled, solved }
import ./playing { Player, play, play_fresh }

with test_tabs

test "the gallery lists every foam, marks those that are solved, and opens any" {
  player = play(2)
  tab = player.tab
  player.solve()
  tab.click("Next foam")
  tab.click("Foams")
  wait(1s)
  expect tab.texts(css(".shelf button")) == List.filled_by(36, i => "{i + 1}")
  expect tab.is_visible("1 of 36 solved") and tab.is_visible("Foam 2, solved")
  expect tab.texts(css(".shelf [aria-current=true]")) == ["3"]
  tab.click("Foam 13")
  expect tab.count(css("dialog")) == 0 and player.status() == "14 cells still need a number."
}

test "a foam that's left half done is still half done on coming back" {
  player = play(1)
  player.drag([4, 5])
  for step in ["Foams", "Foam 2", "Foams", "Foam 1"] { player.tab.click(step) }
  expect player.status() == "2 cells still need a number."
}

// The pictures are small, so it takes a sharp screen to see between their cells.
fn open_gallery(player: Player) {
  player.tab.resize(800, 400, pixel_ratio: 5.0)
  player.tab.click("Foams")
  wait(1s)
}

// The selector for a foam's picture, whether or not it's solved.
fn picture(label: Str) -> Text {
  "[aria-label='{label}'] canvas, [aria-label='{label}, solved'] canvas"
}

fn expect_picture_of(player: Player, number: catalog.FoamNumber, board: Board) {
  expect_picture(player, "Foam {number}", catalog.load(number).foam, board)
}

// Cells are joined just where the player has joined them, and their shade only tells which have a
// number.
fn expect_picture(player: Player, label: Str, foam: Foam, board: Board) {
  middles = List.filled_by(foam.walls.size, wall => foam.middle(wall))
  expect player.colors(middles, canvas: picture(label)).map(color => color.a > 0)
    == List.filled_by(foam.walls.size, wall => board.is_inside_a_bubble(wall))
  centers = board.puzzle.cells().map(cell => foam.center(cell))
  shades = player.colors(centers, canvas: picture(label))
  for cell, shade in shades {
    expect shade.a > 0
    expect shades.find(shade)
      == board.puzzle.cells().find_where(other => board.is_claimed(other) == board.is_claimed(cell))
  }
}

test "a new player's gallery shows every foam as separate cells" {
  set_time_limit(180s)
  player = play(1)
  open_gallery(player)
  for foam in 1..=foam_count {
    expect_picture_of(player, foam, Board(catalog.load(foam).puzzle))
  }
}

test "a foam that's half played shows the player's own bubbles, right or wrong" {
  set_time_limit(120s)
  foam = each(4, 22)
  player = play(foam)
  board = scribbled(player.level.puzzle, player.level.puzzle.walls.size / 2, foam)
  expect board.marks.has(:popped)
  player.save(foam, board)
  open_gallery(player)
  expect_picture_of(player, foam, board)
}

test "only a foam that's been solved shows its answer, rounded and in color" {
  set_time_limit(180s)
  player = play(2)
  player.tab.set_reduced_motion(true)
  player.solve()
  open_gallery(player)
  (foam, answer, canvas) = (player.level.foam, solved(player.level.puzzle), picture("Foam 2"))

  // Only a bubble's rim is nearly opaque.
  for i, wall in foam.walls {
    path = [wall.a, wall.b].flat_map(
      cell => List.filled_by(30, step => foam.middle(i).toward(foam.center(cell), F64(step) / 50.0))
    )
    expect player.colors(path, canvas: canvas).any(color => color.a > 220)
      == not answer.is_inside_a_bubble(i)
  }

  centers = answer.puzzle.numbered_cells().map(cell => foam.center(cell))
  soaps = player.colors(centers, canvas: canvas)
  expect soaps.all(soap => max(soap.r, max(soap.g, soap.b)) - min(soap.r, min(soap.g, soap.b)) > 70)
  expect Set.of(soaps).size == soaps.size

  // Rounding makes a bubble bulge past the straight edges of its cells.
  beyond = Film(foam, answer.bubble_of).beads.map(bead => bead.times(1.02))
  outside = beyond.filter(place => foam.cell_at(place) is none)
  expect player.colors(outside, canvas: canvas).any(color => color.a > 0)

  expect catalog.load(13).puzzle.cell_count() == 24
  for other in [1, 3, 13] {
    expect_picture_of(player, other, Board(catalog.load(other).puzzle))
  }
}

fn fresh_shelf(player: Player) -> List<Text> { player.tab.texts(css(".fresh .shelf button")) }

fn keep_a_wall(player: Player, level: Level, wall: Int) {
  player.tab.click("Keep")
  player.click(level.foam.middle(wall))
}

test "the Fresh shelf shows the twelve last played, and an older one comes back by its link" {
  set_time_limit(300s)
  player = play(1)
  tab = player.tab
  levels = List.filled_by(13, i => Level(blower.make(Name { size: :suds, number: i + 1 })))
  for number in 1..=14 {
    tab.visit("/?fresh=suds-{number}")
    wait(100ms)
    if number <= 13 { keep_a_wall(player, levels[number - 1], 0) }
  }

  open_gallery(player)
  expect fresh_shelf(player) == List.filled_by(12, i => "Suds {13 - i}")
  for i in 1..13 {
    expect_picture(player, "Suds {i + 1}", levels[i].foam, Board(levels[i].puzzle))
  }

  // With no wait, there's no time to make it again.
  tab.resize(1280, 800)
  tab.click("Suds 7")
  expect tab.address() == "/?fresh=suds-7" and tab.is_enabled("Start over")

  tab.visit("/?fresh=suds-1")
  expect player.color(levels[0].foam.middle(0)).a == 255
  keep_a_wall(player, levels[0], 1)
  tab.click("Foams")
  expect fresh_shelf(player) == ["Suds 1"] + List.filled_by(11, i => "Suds {13 - i}")
  tab.visit("/")
  expect player.heading() == "Fresh · Suds 1"
  expect [0, 1, 2].map(wall => player.color(levels[0].foam.middle(wall)).a == 255)
    == [true, true, false]
}

fn expect_in_color(player: Player, label: Str) {
  centers = player.level.puzzle.cells().map(cell => player.cell(cell))
  soaps = player.colors(centers, canvas: picture(label))
  expect soaps.all(soap => max(soap.r, max(soap.g, soap.b)) - min(soap.r, min(soap.g, soap.b)) > 50)
}

test "a fresh foam's picture shows the player's bubbles, and its answer once it has been solved" {
  set_time_limit(180s)
  player = play_fresh("suds-7")
  tab = player.tab
  tab.set_reduced_motion(true)
  player.solve(count: 3)
  board = player.saved_fresh().board_for(Name { size: :suds, number: 7 }, player.level.puzzle)
  expect board.marks.count(mark => mark == :popped) == 3
  open_gallery(player)
  expect_picture(player, "Suds 7", player.level.foam, board)
  expect tab.is_visible("0 fresh solved") and tab.texts(css("[aria-current=true]")) == ["Suds 7"]

  tab.click("Close")
  tab.resize(1280, 800)
  tab.click("Start over")
  player.solve()
  tab.click("Start over")
  open_gallery(player)
  expect_in_color(player, "Suds 7")
  expect tab.is_visible("Suds 7, solved") and not tab.is_visible("Foam 7, solved")
}

test "the first picture on the shelf shows its answer when another tab solves its foam" {
  set_time_limit(120s)
  (player, other) = (play_fresh("suds-7"), play_fresh("suds-7"))
  player.tab.set_reduced_motion(true)
  player.solve(count: 1)
  open_gallery(player)
  other.tab.click("Start over")
  other.solve()
  wait(1s)
  expect_in_color(player, "Suds 7")
}
