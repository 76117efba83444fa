import test_tabs { css, wait }
import ./grids { solved }
import ./network { point_on }
import ./playing { Player, play, play_fresh }
import ./point { Point }

with test_tabs

// Whether a line runs between two cells that share a wall, and that each hold a node.
fn has_line(player: Player, a: Int, b: Int) -> Bool {
  halfway = player.cell(a).toward(player.cell(b), 0.5).toward(player.wall(a, b), 0.5)
  player.color(halfway, canvas: "#network").a > 200
}

test "the network has a line for a shared wall, and none for a shared point" {
  // The 2s in cells 0 and 8 meet at a point, and the walls 0-6 and 4-6 are the only contacts.
  player = play(3)
  expect player.tab.texts(css("#contacts")) == ["2 settled · 5 in the answer"]
  expect player.tab.texts(css(".network li"))
    == ["A 2 has 1", "A 3 has 1", "A 3 has 2", "A 2 has 0"]
  expect has_line(player, 0, 6) and has_line(player, 4, 6)
  expect player.color(player.cell(0).toward(player.cell(8), 0.5), canvas: "#network").a == 0
}

test "a second wall between two bubbles adds no contact, but a new neighbor does" {
  player = play(3)
  player.drag([6, 3])
  expect player.tab.texts(css("#contacts")) == ["2 settled · 5 in the answer"]
  player.drag([6, 7])
  expect player.tab.texts(css("#contacts")) == ["3 settled · 5 in the answer"]
  expect player.tab.texts(css(".network li"))
    == ["A 2 has 1", "A 3 has 1", "A 3 has 3", "A 2 has 1"]
}

test "a blank cell behind a kept wall is drawn as a neighbor" {
  player = play(3)
  expect not has_line(player, 8, 7)
  player.tab.click("Keep")
  player.click(player.wall(8, 7))
  expect has_line(player, 8, 7) and player.tab.texts(css(".network li"))[3] == "A 2 has 1"
  expect player.tab.texts(css("#contacts")) == ["2 settled + 1 to a ? · 5 in the answer"]
}

test "the arrow keys pick out contacts too" {
  // The cursor ends on a wall of the 2 in cell 0, away from the 3s in cells 4 and 6.
  player = play(3)
  player.arrow_to(0, 2)
  expect has_line(player, 0, 6) and not has_line(player, 4, 6)
}

fn lit_lines(player: Player) -> List<Bool> { [has_line(player, 0, 6), has_line(player, 4, 6)] }

test "every bubble's contacts look the same from the keyboard as under the pointer" {
  (bubble, blank) = each((0, 2), (4, 3), (6, 1), (8, 5))
  player = play(3)
  player.point_at(player.cell(bubble))
  under_pointer = lit_lines(player)
  player.tab.hover("Foams")
  player.arrow_to(bubble, blank)
  expect lit_lines(player) == under_pointer

  // As the pointer can leave the foam, so can the cursor.
  player.tab.press("escape")
  expect lit_lines(player) == [true, true]
}

test "a solved foam's network is all lit, wherever the pointer or the cursor was left" {
  player = play(1)
  if each(false, true) { player.arrow_to(0, 5) } else { player.point_at(player.cell(0)) }
  expect has_line(player, 0, 4) and not has_line(player, 3, 4)
  player.solve_by_hints()
  expect player.tab.is_visible("Next foam") and has_line(player, 0, 4) and has_line(player, 3, 4)
}

test "pointing at a bubble dims the contacts that aren't its own" {
  player = play(3)
  player.point_at(player.cell(0))
  expect has_line(player, 0, 6) and not has_line(player, 4, 6)
  player.tab.hover("Foams")
  expect has_line(player, 4, 6)
}

test "each line of a solved foam is drawn whole, inside the picture, and touches no other node" {
  set_time_limit(300s)
  (slug, count) = each(("froth-471158", 26), ("froth-511505", 29))
  (width, height) = each((1280, 800), (390, 780))
  player = play_fresh(slug)
  player.tab.resize(width, height, pixel_ratio: 2.0)
  player.tab.set_reduced_motion(true)
  player.solve_by_hints()
  wait(1s)
  expect player.tab.texts(css("#contacts")) == ["{count} settled · {count} in the answer"]

  // This runs along the margin, just inside the edge of the picture.
  var edge = List.filled_by(160, i => Point { x: 1.035, y: F64(i) / 80.0 - 1.0 })
  for _ in 0..4 {
    expect player.colors(edge, canvas: "#network").all(color => color.a == 0)
    edge = edge.map(place => place.turned())
  }

  network = Network(player.level.foam, solved(player.level.puzzle))
  paths =
    network.lines.map(line => List.filled_by(200, i => point_on(network, line, F64(i) / 200.0)))
  for path in paths {
    samples = List.filled_by(20, i => path[10 * i])
    expect player.colors(samples, canvas: "#network").all(color => color.a > 0)
  }

  // A node's rim ends at 1.1 times its radius, and a line is 0.16 of that radius wide.
  for node in network.nodes {
    touching = paths.count(
      path => path.any(place => place.distance_to(node.place) < 1.2 * network.node_radius)
    )
    expect player.level.puzzle.numbers[node.bubble] == touching
  }
}
