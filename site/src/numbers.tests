// Claims say which numbers are written where. These check that the ink then shows on the canvases.
import test_tabs { TestColor, wait }
import ./board { Board }
import ./film { Film }
import ./grids { solved }
import ./network { Network }
import ./playing { Player, play }
import ./point { Point }
import ./rounding { Rounding, steps_to_settle }

with test_tabs

const inks = [
  TestColor { r: 255, g: 255, b: 255, a: 255 },
  TestColor { r: 10, g: 16, b: 34, a: 255 },
]

// How many strokes of ink a level line crosses, halfway up a number that's this high.
fn strokes(player: Player, canvas: Str, center: Point, height: F64) -> Int {
  places = List.filled_by(15, i => center.plus(Point { x: (F64(i) / 14.0 - 0.5) * height }))
  is_ink = player.colors(places, canvas: canvas).map(color => inks.has(color))
  List.filled_by(15, i => is_ink[i] and (i == 0 or not is_ink[i - 1])).count(starts => starts)
}

// The numbers that show at these bubbles' places. In any font, a 1 is one stroke, an 11 is two, and
// every other digit is at least one.
fn shown(player: Player, canvas: Str, places: [(Int, Point)], height: F64) -> List<Int> {
  wait(1s)
  places
    .filter_map(((bubble, place)) => {
      number = try player.level.puzzle.numbers[bubble]
      (found, digits) = (strokes(player, canvas, place, height), "{number}".size)
      if found == digits or (found > digits and number is not 1 | 11) { number } else { none }
    })
    .sorted()
}

pub fn shown_in_network(player: Player, board: Board) -> List<Int> {
  network = Network(player.level.foam, board)
  places = network.nodes.map(node => (node.bubble, node.place))
  shown(player, "#network", places, network.node_radius * 1.15)
}

test "every number shows in play, in the finale and in the network" {
  set_time_limit(180s)
  (foam, count, largest) = each((2, 5, 3), (32, 22, 15), (36, 22, 11))
  player = play(foam)

  // On a sharp screen, even the network's thin strokes have a core of pure ink.
  player.tab.resize(1200, 700, pixel_ratio: 3.0)
  player.tab.set_reduced_motion(true)
  puzzle = player.level.puzzle
  numbers = puzzle.numbers.filter_map(number => number).sorted()
  expect numbers.size == count and numbers.last() == largest
  height = player.level.grain() * 0.31
  centers = puzzle.cells().map(cell => (cell, player.cell(cell)))
  expect shown(player, "#foam", centers, height) == numbers
  expect shown_in_network(player, Board(puzzle)) == numbers

  answer = solved(puzzle)
  player.save(foam, answer)
  var rounding = Rounding(Film(player.level.foam, answer.bubble_of))
  rounding.advance_to(steps_to_settle)
  labels = rounding.film.skins.map(skin => (skin.bubble, skin.label))
  expect player.tab.is_visible("Next foam") and shown(player, "#foam", labels, height) == numbers
  expect shown_in_network(player, answer) == numbers
}
