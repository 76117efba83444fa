// Points and polygons in the plane.

pub data Point { x: F64 = 0.0, y: F64 = 0.0 }

pub fn Point.at_angle(angle: F64, length: F64) -> Point {
  Point { x: angle.cos() * length, y: angle.sin() * length }
}

pub fn Point.plus(self, other: Point) -> Point { Point { x: @x + other.x, y: @y + other.y } }
pub fn Point.minus(self, other: Point) -> Point { Point { x: @x - other.x, y: @y - other.y } }
pub fn Point.times(self, factor: F64) -> Point { Point { x: @x * factor, y: @y * factor } }
pub fn Point.dot(self, other: Point) -> F64 { @x * other.x + @y * other.y }
pub fn Point.length(self) -> F64 { @dot(self).sqrt() }
pub fn Point.distance_to(self, other: Point) -> F64 { @minus(other).length() }

// A quarter turn clockwise on the screen.
pub fn Point.turned(self) -> Point { Point { x: -@y, y: @x } }

// The point that's this share of the way to `other`.
pub fn Point.toward(self, other: Point, share: F64) -> Point {
  @plus(other.minus(self).times(share))
}

pub fn Point.nearest_on_line(self, from: Point, to: Point) -> Point {
  line = to.minus(from)
  from.toward(to, (@minus(from).dot(line) / line.dot(line)).clamp(0.0, 1.0))
}

pub fn Point.is_inside(self, polygon: [Point]) -> Bool {
  var crossings = 0
  for i, from in polygon {
    to = polygon[(i + 1) % polygon.size]
    if (from.y > @y) == (to.y > @y) { continue }
    if @x < from.toward(to, (@y - from.y) / (to.y - from.y)).x { crossings += 1 }
  }

  crossings % 2 == 1
}

pub fn average(points: [Point]) -> Point {
  var total = Point {}
  for point in points { total = total.plus(point) }
  total.times(1.0 / F64(points.size))
}

// This is positive for a polygon that runs clockwise on the screen, and negative otherwise.
pub fn area(polygon: [Point]) -> F64 {
  var doubled = 0.0
  for i, from in polygon {
    to = polygon[(i + 1) % polygon.size]
    doubled += from.x * to.y - to.x * from.y
  }

  doubled / 2.0
}

// A polygon's center of mass.
pub fn centroid(polygon: [Point]) -> Point {
  var total = Point {}
  for i, from in polygon {
    slice = [Point {}, from, polygon[(i + 1) % polygon.size]]
    total = total.plus(average(slice).times(area(slice)))
  }

  total.times(1.0 / area(polygon))
}

test "a right triangle is measured correctly" {
  triangle = [Point {}, Point { x: 6.0 }, Point { y: 3.0 }]
  expect area(triangle) == 9.0 and average(triangle) == Point { x: 2.0, y: 1.0 }
  expect centroid(triangle + [Point { y: 1.0 }]).distance_to(average(triangle)) < 1e-9
  expect Point { x: 1.0, y: 2.0 }.is_inside(triangle)
  expect not Point { x: 3.0, y: 2.0 }.is_inside(triangle)
  expect Point { x: 9.0, y: 1.0 }.nearest_on_line(triangle[0], triangle[1]) == triangle[1]
}
