// The settled contacts of a board, laid out as a network.
import ./board { Board }
import ./foam { Foam }
import ./neighbors
import ./point { Point, average }

// How far a line keeps from the middle of another node, in that node's radii. A detour cuts no
// corner so finely, or it would run along the other lines.
const line_room = 1.6
const detour_room = 2.6

// A line's bend is tried at this many places to each side, half a node's radius apart. That takes
// it ten radii out, and the line's middle five, which is well past any one node. Changing it would
// send some lines by another route.
const most_nudges = 20

pub data Node { key bubble: Int, place: Point, sure_count: Int }

// A line curves toward each of its `bends` in turn. Most have one, near a wall that their
// two bubbles share.
pub data Line { from: Int, to: Int, bends: List<Point> }

pub data Curve { from: Point, via: Point, to: Point }

pub data Network { nodes: List<Node>, lines: List<Line>, node_radius: F64 }

pub fn Network.new(foam: Foam, board: Board) -> Network {
  claim every cell in 0..board.puzzle.cell_count() {
    if board.puzzle.is_numbered(cell) { result.nodes.any(node => node.bubble == cell) }
  }

  var network = Network { nodes: [], lines: [], node_radius: min(foam.cell_width * 0.28, 0.13) }
  var blanks = Set<Int>()
  for bubble in board.puzzle.numbered_cells() {
    sure_count = neighbors.sure_count(board, bubble)
    network.nodes.push(Node { bubble, place: foam.center(heart(foam, board, bubble)), sure_count })
    for other in neighbors.settled(board, bubble) {
      is_blank = not board.puzzle.is_numbered(other)
      if is_blank { blanks.add(other) }
      if is_blank or bubble < other { network.lines.push(line_between(foam, board, bubble, other)) }
    }
  }

  for bubble in blanks {
    network.nodes.push(Node {
      bubble,
      place: foam.center(heart(foam, board, bubble)),
      sure_count: 0,
    })
  }

  network.lines = network.lines.map(line => network.steered_clear(foam, board, line))
  network
}

fn Curve.point_at(self, share: F64) -> Point {
  @from.toward(@via, share).toward(@via.toward(@to, share), share)
}

// The pieces of a line, which join smoothly halfway from one bend to the next.
pub fn Network.curves(self, line: Line) -> List<Curve> {
  bends = line.bends
  joins = [@place_of(line.from)]
    + List.filled_by(bends.size - 1, i => bends[i].toward(bends[i + 1], 0.5))
    + [@place_of(line.to)]
  List.filled_by(bends.size, i => Curve { from: joins[i], via: bends[i], to: joins[i + 1] })
}

// A line that ran under another node would read as two contacts, so it bends until it doesn't.
fn Network.steered_clear(self, foam: Foam, board: Board, line: Line) -> Line {
  chord = @place_of(line.to).minus(@place_of(line.from))
  sideways = chord.turned().times(@node_radius / 2.0 / chord.length())

  // The smallest nudges to either side come first, starting with none at all.
  nudges = List.filled_by(2 * most_nudges + 1, i => i - most_nudges)
  for nudge in nudges.sorted_by(nudge => nudge.abs()) {
    bent = Line { ..line, bends: [line.bends[0].plus(sideways.times(F64(nudge)))] }
    if @is_clear(bent, line_room) { return bent }
  }

  // One bend isn't always enough. But there's always a way through the line's own two bubbles,
  // since they're in the picture and hold no other node.
  @pulled_tight(Line { ..line, bends: way_through(foam, board, line) })
}

// Drops each bend that the line can do without.
fn Network.pulled_tight(self, take line: Line) -> Line {
  for i in reverse 0..line.bends.size {
    shorter = Line { ..line, bends: line.bends[..i] + line.bends[i + 1..] }
    if line.bends.size > 1 and @is_clear(shorter, detour_room) { line = shorter }
  }

  line
}

// Whether a line stays in the foam's square, and this far from each node that it doesn't end at.
fn Network.is_clear(self, line: Line, room: F64) -> Bool {
  others = @nodes.filter(node => node.bubble != line.from and node.bubble != line.to)
  @curves(line).all(curve => {
    // No step is longer than half a node's radius, so the line can't slip past one unseen.
    longest = max(curve.from.distance_to(curve.via), curve.via.distance_to(curve.to))
    steps = (4.0 * longest / @node_radius).ceil().to_int_clamped(1)
    List
      .filled_by(steps + 1, i => curve.point_at(F64(i) / F64(steps)))
      .all(
        place => max(place.x.abs(), place.y.abs()) <= 1.0
          and others.all(node => place.distance_to(node.place) > room * @node_radius)
      )
  })
}

// The middles of the walls and the cells that lie between a line's nodes, within its two bubbles.
fn way_through(foam: Foam, board: Board, line: Line) -> List<Point> {
  var ways = Deque<(Int, List<Point>)>()
  start = heart(foam, board, line.from)
  goal = heart(foam, board, line.to)
  ways.push_back((start, []))
  var seen = Set.of([start])
  while ways.pop_front() is some((cell, way)) {
    for i, wall in foam.walls {
      next = wall.across_from(cell) else continue
      if seen.has(next) or not [line.from, line.to].has(board.bubble_of[next]) { continue }
      if next == goal { return way + [foam.middle(i)] }
      seen.add(next)
      ways.push_back((next, way + [foam.middle(i), foam.center(next)]))
    }
  }

  panic("a bubble is in one piece, and neighbors share a wall")
}

pub fn Network.place_of(self, bubble: Int) -> Point {
  @nodes.first_where(node => node.bubble == bubble)?.place else panic("a line ends at a node")
}

// A bubble's most central cell, where its node goes. The middle of the whole might be outside it.
fn heart(foam: Foam, board: Board, bubble: Int) -> Int {
  cells = board.puzzle.cells().filter(cell => board.bubble_of[cell] == bubble)
  middle = average(cells.map(cell => foam.center(cell)))
  cells.min_by(cell => foam.center(cell).distance_to(middle)) else panic("a bubble has a cell")
}

fn line_between(foam: Foam, board: Board, from: Int, to: Int) -> Line {
  halfway = foam.center(heart(foam, board, from)).toward(foam.center(heart(foam, board, to)), 0.5)
  var crossings = List<Point>()
  for i, wall in foam.walls {
    if neighbors.divides(board, wall, from, to) { crossings.push(foam.middle(i)) }
  }

  nearest =
    crossings.min_by(place => place.distance_to(halfway)) else panic("neighbors share a wall")
  Line { from, to, bends: [nearest] }
}
