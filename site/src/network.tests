import random
import ./board { Mark }
import ./grids { scribbled, solved }
import ./level { Level }
import ./puzzle { Puzzle }
import ./samples { level_at, level_count }

// The point that's this share of the way along a line, by the formula that a canvas uses.
pub fn point_on(network: Network, line: Line, share: F64) -> Point {
  curves = network.curves(line)
  along = share * F64(curves.size)
  i = along.floor().to_int_clamped(0, curves.size - 1)
  (curve, t) = (curves[i], along - F64(i))
  curve.from.times((1.0 - t) * (1.0 - t))
    .plus(curve.via.times(2.0 * t * (1.0 - t)))
    .plus(curve.to.times(t * t))
}

// A line is 0.16 of a node's radius wide, a node's rim ends at 1.1 times it, and the picture at
// 1.04.
fn expect_clear_lines(network: Network) {
  for line in network.lines {
    path = List.filled_by(401, i => point_on(network, line, F64(i) / 400.0))
    expect path[0].distance_to(network.place_of(line.from)) < 1e-9
    expect path[400].distance_to(network.place_of(line.to)) < 1e-9
    for i in 0..400 {
      expect path[i].distance_to(path[i + 1]) < 0.5 * network.node_radius
    }

    expect path.all(place => max(place.x.abs(), place.y.abs()) < 1.01)
    touched = network.nodes.filter(
      node => path.any(place => place.distance_to(node.place) < 1.3 * network.node_radius)
    )
    expect touched.map(node => node.bubble).sorted() == [line.from, line.to].sorted()
  }
}

test "in a solved foam's network, each number has that many lines, and none runs under a node" {
  level = level_at(each(1..=level_count))
  network = Network(level.foam, solved(level.puzzle))
  for node in network.nodes {
    count = network.lines.count(line => line.from == node.bubble or line.to == node.bubble)
    expect level.puzzle.numbers[node.bubble] == count
  }

  expect_clear_lines(network)
}

test "midway, each settled contact has one line, and a blank node is there only to end one" {
  number = each(1..=level_count)
  Level { foam, puzzle, .. } = level_at(number)
  board = scribbled(puzzle, 2 * puzzle.walls.size, number)
  network = Network(foam, board)
  expect_clear_lines(network)
  for bubble in puzzle.numbered_cells() {
    ends = network.lines.filter_map(line => if line.from == bubble {
      some(line.to)
    } else if line.to == bubble {
      some(line.from)
    } else {
      none
    })

    expect ends.sorted() == neighbors.settled(board, bubble).sorted()
  }

  expected = puzzle.cells()
    .filter(cell => puzzle.is_numbered(cell) or network.lines.any(line => line.to == cell))
  expect network.nodes.map(node => node.bubble).sorted() == expected
  for node in network.nodes {
    expect foam.cell_at(node.place) is some(cell) and board.bubble_of[cell] == node.bubble
  }
}

// The hardest boards to draw: a few long bubbles wind between others of one cell each.
fn winding_board(foam: Foam, seed: Int) -> Board {
  var rng = random.new(seed)
  var numbers = List.filled_by(foam.cells.size, _ => if rng.chance(0.7) { some(1) } else { none })
  var marks = List.filled(foam.walls.size, Mark.faint)
  var taken = Set<Int>()
  for _ in 0..rng.between(1, 4) {
    var cell = rng.below(numbers.size)
    if taken.has(cell) { continue }
    numbers[cell] = 1
    loop {
      taken.add(cell)
      free = foam.walls.filter_map(wall => wall.across_from(cell)).filter(it => not taken.has(it))
      next = rng.choice(free) else break
      marks[grids.wall_between(Puzzle { numbers, walls: foam.walls }, cell, next)] = :popped
      numbers[next] = none
      cell = next
    }
  }

  for i, wall in foam.walls {
    if not (taken.has(wall.a) and taken.has(wall.b)) and rng.chance(0.7) { marks[i] = :kept }
  }

  Board.marked(Puzzle { numbers, walls: foam.walls }, marks)
}

test "however bubbles wind, each line is whole, in the picture, and touches only its own nodes" (
  seed: u32,
) {
  set_time_limit(120s)
  var rng = random.new(seed)
  for _ in 0..4 {
    foam = level_at(rng.between(1, level_count)).foam
    expect_clear_lines(Network(foam, winding_board(foam, rng.below(1000000))))
  }
}
