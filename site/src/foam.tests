fn shared_corners(foam: Foam, a: Int, b: Int) -> Int {
  foam.cells[a].count(corner => foam.cells[b].has(corner))
}

test "cells have a wall exactly when they share more than a point" {
  foam = Foam(each(7, 20, 44), each(1..6))
  for a in 0..foam.cells.size {
    for b in 0..a {
      walls = foam.walls.count(wall => wall.across_from(a) == b)
      expect walls == if shared_corners(foam, a, b) >= 2 { 1 } else { 0 }
    }
  }
}

test "some cells do meet only at a point" {
  foam = Foam(30, 1)
  cells = List.filled_by(30, cell => cell)
  expect cells.any(a => cells.any(b => shared_corners(foam, a, b) == 1))
}

test "every wall and every cell can be pointed at" {
  foam = Foam(each(7, 20, 44), each(1..6))
  for wall, edge in foam.edges {
    expect foam.length_of(edge) > foam.cell_width / 3.0
    expect foam.wall_near(foam.middle(wall)) == wall
  }

  for cell in 0..foam.cells.size {
    expect foam.cell_at(foam.center(cell)) == cell and foam.wall_near(foam.center(cell)) is none
  }

  expect foam.cell_at(Point { x: 1.0, y: 1.0 }) is none
}
