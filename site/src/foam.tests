import ./catalog { load }
import ./samples { level_at, level_count }

const hair = 1e-9

fn shared_corners(foam: Foam, a: Int, b: Int) -> Int {
  foam.cells[a].count(corner => foam.cells[b].has(corner))
}

fn distance_to_outline(place: Point, outline: [Point]) -> F64 {
  distances = List.filled_by(
    outline.size,
    i => place.distance_to(place.nearest_on_line(outline[i], outline[(i + 1) % outline.size])),
  )
  distances.min() else panic("a cell has corners")
}

// The corners of either cell that lie on the other's outline. This goes by where they're drawn, and
// not by which corners the foam says they share.
fn meeting_places(foam: Foam, a: Int, b: Int) -> List<Point> {
  (first, second) = (foam.polygon(a), foam.polygon(b))
  var places = List<Point>()
  for (corners, outline) in [(first, second), (second, first)] {
    for corner in corners {
      gap = distance_to_outline(corner, outline)
      if gap < hair {
        places.push(corner)
      } else {
        // Cells that overlapped, or all but touched, would look like neighbors.
        expect gap > foam.cell_width / 5.0 and not corner.is_inside(outline)
      }
    }
  }

  places
}

fn check_walls(foam: Foam, walls: [Wall]) {
  for a in 0..foam.cells.size {
    for b in 0..a {
      places = meeting_places(foam, a, b)
      is_a_line = places.any(place => place.distance_to(places[0]) > hair)
      expect is_a_line == (shared_corners(foam, a, b) >= 2)
      expect walls.count(wall => wall.across_from(a) == b) == if is_a_line { 1 } else { 0 }
    }
  }

  // Each is drawn and tapped where its two cells meet, and can't be mistaken for a point.
  for i, wall in walls {
    (from, to) = foam.ends(i)
    places = meeting_places(foam, wall.a, wall.b)
    expect wall.a != wall.b and places.has(from) and places.has(to)
    expect from.distance_to(to) > foam.cell_width / 3.0
  }
}

test "cells have a wall exactly when they share more than a point" {
  foam = Foam(each(7, 20, 44), each(1..6))
  check_walls(foam, foam.walls)
}

test "in every foam that's played, the rules get a wall just where cells share more than a point" {
  level = level_at(each(1..=level_count))
  expect level.puzzle.cell_count() == level.foam.cells.size
  check_walls(level.foam, level.puzzle.walls)
}

test "the two 2s of the third lesson meet only at a corner, as it says" {
  level = load(3)
  expect level.puzzle.cells().filter(cell => level.puzzle.numbers[cell] == 2) == [0, 8]
  expect shared_corners(level.foam, 0, 8) == 1
}

test "some cells do meet only at a point" {
  foam = Foam(30, 1)
  cells = List.filled_by(30, cell => cell)
  expect cells.any(a => cells.any(b => shared_corners(foam, a, b) == 1))
}

test "every wall and every cell can be pointed at" {
  foam = Foam(each(7, 20, 44), each(1..6))
  for wall, edge in foam.edges {
    expect foam.length_of(edge) > foam.cell_width / 3.0
    expect foam.wall_near(foam.middle(wall)) == wall
  }

  for cell in 0..foam.cells.size {
    expect foam.cell_at(foam.center(cell)) == cell and foam.wall_near(foam.center(cell)) is none
  }

  expect foam.cell_at(Point { x: 1.0, y: 1.0 }) is none
}
