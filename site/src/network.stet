// The settled contacts of a board, laid out as a network.
import ./board { Board }
import ./foam { Foam }
import ./neighbors
import ./point { Point, average }

pub data Node { key bubble: Int, place: Point, sure_count: Int }

// A link bends through `via`, toward a wall that its two bubbles share.
pub data Link { from: Int, to: Int, via: Point }

pub data Network { nodes: List<Node>, links: List<Link>, node_radius: F64 }

pub fn Network.new(foam: Foam, board: Board) -> Network {
  claim every cell in 0..board.puzzle.cell_count() {
    if board.puzzle.is_numbered(cell) { result.nodes.any(node => node.bubble == cell) }
  }

  var network = Network { nodes: [], links: [], node_radius: min(foam.cell_width * 0.28, 0.13) }
  var blanks = Set<Int>()
  for bubble in board.puzzle.numbered_cells() {
    sure_count = neighbors.sure_count(board, bubble)
    network.nodes.push(Node { bubble, place: heart(foam, board, bubble), sure_count })
    for other in neighbors.settled(board, bubble) {
      is_blank = not board.puzzle.is_numbered(other)
      if is_blank { blanks.add(other) }
      if is_blank or bubble < other { network.links.push(link(foam, board, bubble, other)) }
    }
  }

  for bubble in blanks {
    network.nodes.push(Node { bubble, place: heart(foam, board, bubble), sure_count: 0 })
  }

  network.links = network.links.map(link => network.steered_clear(link))
  network
}

pub fn Network.point_on(self, link: Link, share: F64) -> Point {
  @place_of(link.from)
    .toward(link.via, share)
    .toward(link.via.toward(@place_of(link.to), share), share)
}

// A line that ran under another node would read as two contacts, so it bends until it doesn't.
fn Network.steered_clear(self, link: Link) -> Link {
  chord = @place_of(link.to).minus(@place_of(link.from))
  sideways = chord.turned().times(@node_radius / 2.0 / chord.length())
  nudges = List.filled_by(41, i => i - 20).sorted_by(nudge => nudge.abs())
  bent = nudges.map(nudge => Link { ..link, via: link.via.plus(sideways.times(F64(nudge))) })
  if bent.first_where(choice => @clearance(choice) > 1.6 * @node_radius) is some(clear) {
    return clear
  }

  bent.max_by(choice => @clearance(choice)) else link
}

// How near a link comes to the middle of a node that it doesn't end at.
fn Network.clearance(self, link: Link) -> F64 {
  path = List.filled_by(32, i => @point_on(link, F64(i) / 32.0))
  others = @nodes.filter(node => node.bubble != link.from and node.bubble != link.to)
  others.flat_map(node => path.map(point => point.distance_to(node.place))).min()
    else F64.infinity()
}

pub fn Network.place_of(self, bubble: Int) -> Point {
  @nodes.first_where(node => node.bubble == bubble)?.place else panic("a link ends at a node")
}

// The middle of a bubble's most central cell. The middle of the whole might be outside it.
fn heart(foam: Foam, board: Board, bubble: Int) -> Point {
  cells = board.puzzle.cells().filter(cell => board.bubble_of[cell] == bubble)
  centers = cells.map(cell => foam.center(cell))
  middle = average(centers)
  centers.min_by(center => center.distance_to(middle)) else panic("a bubble has a cell")
}

fn link(foam: Foam, board: Board, from: Int, to: Int) -> Link {
  halfway = heart(foam, board, from).toward(heart(foam, board, to), 0.5)
  var crossings = List<Point>()
  for i, wall in foam.walls {
    if neighbors.divides(board, wall, from, to) { crossings.push(foam.middle(i)) }
  }

  nearest =
    crossings.min_by(place => place.distance_to(halfway)) else panic("neighbors share a wall")
  Link { from, to, via: nearest }
}
