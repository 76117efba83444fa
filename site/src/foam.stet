// The shape of a board: its cells, and the walls between them.
import random
import ./point { Point, centroid }
import ./puzzle { Wall }
import ./voronoi

// A wall that's shorter than this share of a cell's width is shrunk to a point. So every wall is
// long enough to see and to tap, and nobody has to squint to tell one from a corner.
const shortest_wall = 0.34

// A line between two of the foam's corners.
pub data Edge { from: Int, to: Int }

// A foam fits the square from -1 to 1. Each cell lists its corners clockwise, and `edges` says
// where each of the `walls` stands.
pub data Foam {
  corners: List<Point>,
  cells: List<List<Int>>,
  walls: List<Wall>,
  edges: List<Edge>,
  cell_width: F64,
}

pub fn Foam.empty() -> Foam {
  Foam { corners: [], cells: [], walls: [], edges: [], cell_width: 1.0 }
}

pub fn Foam.new(cell_count: Size, seed: Int) -> Foam {
  var rng = random.new(seed)
  var foam = Foam.empty()
  for polygon in voronoi.raft(cell_count, edit rng) { foam.add_cell(polygon) }
  while foam.shortest_edge() is some(edge) and foam.length_of(edge) < shortest_wall {
    foam.shrink(edge)
  }

  foam.find_walls()
  foam.fit_to_square()
  foam
}

fn Foam.add_cell(edit self, polygon: [Point]) {
  var cell = List<Int>()
  for place in polygon {
    known = @corners.find_where(corner => corner.distance_to(place) < 1e-7)
    cell.push(known else @corners.size)
    if known is none { @corners.push(place) }
  }

  @cells.push(cell)
}

fn Foam.shortest_edge(self) -> Edge? {
  @cells.flat_map(cell => edges_round(cell)).min_by(edge => @length_of(edge))
}

fn Foam.shrink(edit self, edge: Edge) {
  @corners[edge.from] = @corners[edge.from].toward(@corners[edge.to], 0.5)
  for edit cell in @cells {
    renamed = cell.map(corner => if corner == edge.to { edge.from } else { corner })
    cell = edges_round(renamed).filter(side => side.from != side.to).map(side => side.from)
  }
}

// Two cells have a wall between them if they run along the same edge in opposite directions.
fn Foam.find_walls(edit self) {
  var cell_along = Map<Edge, Size>()
  for cell in 0..@cells.size {
    for edge in edges_round(@cells[cell]) {
      cell_along[edge] = cell
      other = cell_along.get(edge.reversed()) else continue
      @walls.push(Wall { a: other, b: cell })
      @edges.push(edge)
    }
  }
}

fn Foam.fit_to_square(edit self) {
  used = @cells.flat_map(cell => cell).map(corner => @corners[corner])
  xs = used.map(corner => corner.x).sorted()
  ys = used.map(corner => corner.y).sorted()
  top_left = Point { x: xs[0], y: ys[0] }
  middle = top_left.toward(Point { x: xs[xs.size - 1], y: ys[ys.size - 1] }, 0.5)
  scale = 1.0 / max(middle.x - top_left.x, middle.y - top_left.y)
  @corners = @corners.map(corner => corner.minus(middle).times(scale))
  @cell_width *= scale
}

pub fn Edge.reversed(self) -> Edge { Edge { from: @to, to: @from } }

pub fn edges_round(corners: [Int]) -> List<Edge> {
  List.filled_by(corners.size, i => Edge { from: corners[i], to: corners[(i + 1) % corners.size] })
}

fn Foam.length_of(self, edge: Edge) -> F64 { @corners[edge.from].distance_to(@corners[edge.to]) }

pub fn Foam.polygon(self, cell: Int) -> List<Point> { @cells[cell].map(corner => @corners[corner]) }

pub fn Foam.center(self, cell: Int) -> Point { centroid(@polygon(cell)) }

pub fn Foam.ends(self, wall: Int) -> (Point, Point) {
  (@corners[@edges[wall].from], @corners[@edges[wall].to])
}

pub fn Foam.middle(self, wall: Int) -> Point {
  (from, to) = @ends(wall)
  from.toward(to, 0.5)
}

pub fn Foam.cell_at(self, place: Point) -> Int? {
  for cell in 0..@cells.size {
    if place.is_inside(@polygon(cell)) { return cell }
  }

  none
}

// The nearest wall, if there's one within this share of a cell's width. The default suits a tap.
pub fn Foam.wall_near(self, place: Point, within: F64 = 0.22) -> Int? {
  var nearest: Int? = none
  var reach = @cell_width * within
  for wall in 0..@walls.size {
    (from, to) = @ends(wall)
    distance = place.distance_to(place.nearest_on_line(from, to))
    if distance < reach { (nearest, reach) = (wall, distance) }
  }

  nearest
}
