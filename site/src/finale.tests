// A finished foam rounds out as its colors drift, and the network has to keep those colors.
import json
import test_tabs { TestColor, wait }
import ./board { Board }
import ./grids { solved }
import ./network { Network, point_on }
import ./numbers { shown_in_network }
import ./playing { Player, play }
import ./point { Point, average }
import ./catalog
import ./progress { Progress }
import ./rounding { Rounding, steps_to_settle }

with test_tabs

fn hue_of(color: TestColor) -> F64 {
  (r, g, b) = (F64(color.r), F64(color.g), F64(color.b))
  (3.0.sqrt() * (g - b)).atan2(2.0 * r - g - b).to_degrees()
}

fn degrees_apart(a: TestColor, b: TestColor) -> F64 {
  gap = (hue_of(a) - hue_of(b)).abs()
  min(gap, 360.0 - gap)
}

// A node's color, just above its number.
fn node_color(player: Player, network: Network, bubble: Int) -> TestColor {
  above = Point { y: -0.75 * network.node_radius }
  player.colors([network.place_of(bubble).plus(above)], canvas: "#network")[0]
}

fn node_colors(player: Player, network: Network) -> List<TestColor> {
  network.nodes.map(node => node_color(player, network, node.bubble))
}

// The color nearest to a bubble's middle that's neither its number's ink nor another bubble's.
fn bubble_color(player: Player, film: Film, bubble: Int) -> TestColor {
  skin = film.skins.first_where(it => it.bubble == bubble) else panic("a bubble has a skin")
  outlines = film.outlines(skin)
  beads = outlines.flat_map(outline => outline)
  (middle, grain) = (average(beads), player.level.grain())
  steps = List.filled_by(41, i => F64(i - 20) * 0.1 * grain)
  place = steps
    .flat_map(x => steps.map(y => middle.plus(Point { x, y })))
    .sorted_by(it => it.distance_to(middle))
    .first_where(
      it => outlines.count(outline => it.is_inside(outline)) == 1
        and it.distance_to(skin.label) > 0.2 * grain
        and beads.all(bead => bead.distance_to(it) > 0.15 * grain)
    )
  player.colors([place else panic("a bubble has room")])[0]
}

fn film_at(player: Player, answer: Board, seconds: F64) -> Film {
  var rounding = Rounding(Film(player.level.foam, answer.bubble_of))
  rounding.advance_to((seconds / settling_seconds * F64(steps_to_settle)).to_int_clamped())
  rounding.film
}

// The colors of a node's lines, just outside its rim.
fn line_colors(player: Player, network: Network, bubble: Int) -> List<TestColor> {
  place = network.place_of(bubble)
  places = network.lines.filter(line => line.from == bubble or line.to == bubble).map(line => {
    path = List.filled_by(400, i => point_on(network, line, F64(i) / 400.0))
    outside = path.filter(point => point.distance_to(place) > 1.2 * network.node_radius)
    outside.min_by(point => point.distance_to(place)) else panic("a line has length")
  })

  player.colors(places, canvas: "#network")
}

fn expect_in_step(player: Player, seconds: F64) {
  answer = solved(player.level.puzzle)
  (network, film) = (Network(player.level.foam, answer), film_at(player, answer, seconds))
  numbered = network.nodes.map(node => (answer.puzzle.numbers[node.bubble], node))
  fifteen = numbered.first_where(it => it.0 == 15)?.1 else panic("foam 32 has a 15")
  four = numbered.filter(it => it.0 == 4).max_by(it => it.1.place.x)?.1 else panic("it has a 4")
  for node in network.nodes {
    color = node_color(player, network, node.bubble)
    gap = degrees_apart(color, bubble_color(player, film, node.bubble))

    // A small bubble's number hides its middle, and beside that the sheen has already swung.
    expect gap < (if node == fifteen or node == four { 12.0 } else { 40.0 })
  }

  // Each line blends toward the node at its far end.
  for color in line_colors(player, network, fifteen.bubble) {
    expect color.a > 0 and degrees_apart(color, node_color(player, network, fifteen.bubble)) < 45.0
  }
}

test "nodes and lines drift with their bubbles, and Undo brings back the colors of play" {
  set_time_limit(300s)
  player = play(32)
  tab = player.tab
  network = Network(player.level.foam, solved(player.level.puzzle))
  player.solve(count: 29)
  tab.hover("Foams")
  expect player.status() == "1 cell still needs a number."
  unfinished = Network(player.level.foam, player.saved_board(32))
  in_play = node_colors(player, unfinished)

  for key in ["h", "h"] { tab.press(key) }
  wait(3s)
  expect_in_step(player, 3.0)
  earlier = node_colors(player, network)
  wait(5s)
  expect_in_step(player, 8.0)
  expect node_colors(player, network) != earlier

  tab.click("Undo")
  wait(1s)
  expect node_colors(player, unfinished) == in_play
}

test "every node's number shows while its color drifts" {
  set_time_limit(300s)
  player = play(32)
  player.tab.resize(1200, 700, pixel_ratio: 3.0)
  player.tab.set_frame_rate(1)
  answer = solved(player.level.puzzle)
  player.save(32, answer)
  for pause in [2s, 4s] {
    wait(pause)
    expect shown_in_network(player, answer) == answer.puzzle.numbers.filter_map(it => it).sorted()

    // The ink is nearly black, so its node has to stay light.
    colors = node_colors(player, Network(player.level.foam, answer))
    expect colors.all(color => 3 * color.r + 6 * color.g + color.b > 1300)
  }
}

test "with reduced motion, the nodes hold still in their bubbles' colors" {
  set_time_limit(180s)
  player = play(1)
  player.tab.set_reduced_motion(true)

  // It comes straight from another finale, whose colors mustn't linger.
  var progress = Progress {}
  for number in [1, 32] { progress.note(number, solved(catalog.load(number).puzzle)) }
  player.tab.store(:local, "progress", json.encode(progress))
  wait(1s)
  for step in ["Foams", "Foam 32, solved"] { player.tab.click(step) }
  next = Player { ..player, level: catalog.load(32) }
  network = Network(next.level.foam, solved(next.level.puzzle))
  wait(1s)
  expect_in_step(next, settling_seconds)
  earlier = node_colors(next, network)
  wait(5s)
  expect node_colors(next, network) == earlier
}

test "a finished foam's colors shift, unless the player has asked for less motion" {
  set_time_limit(120s)
  is_still = each(false, true)
  player = play(1)
  player.tab.set_reduced_motion(is_still)
  player.solve()
  wait(5s)
  first = player.color(player.cell(5))
  wait(2s)
  expect first.a > 0 and (player.color(player.cell(5)) == first) == is_still
}

test "a finished foam is drawn rounded out, so its top bubble bulges beyond the cells" {
  set_time_limit(120s)
  player = play(1)
  bulge = Point { x: 0.15, y: -0.95 }
  expect player.level.foam.cell_at(bulge) is none
  player.tab.set_reduced_motion(each(false, true))
  player.solve()
  wait(4s)
  expect player.color(bulge).a > 0
  player.tab.click("Undo")
  expect player.color(bulge).a == 0
}
