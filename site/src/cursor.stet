// How the arrow keys move from wall to wall.
import ./foam { Foam }
import ./point { Point }

pub table Heading | x: F64 | y: F64 {
  left            | -1.0   | 0.0
  right           | 1.0    | 0.0
  up              | 0.0    | -1.0
  down            | 0.0    | 1.0
}

// The cursor starts in the middle of the foam, and stays put at its edge.
pub fn next_wall(foam: Foam, from: Int?, heading: Heading) -> Int? {
  walls = List.filled_by(foam.walls.size, wall => wall)
  current = from else return walls.min_by(wall => foam.middle(wall).length())
  forward = Point { x: heading.x, y: heading.y }
  offsets = walls.map(wall => foam.middle(wall).minus(foam.middle(current)))

  // Each arrow takes the nearest wall in its quarter of the compass. Preferring one that's straight
  // ahead would leave some walls out of reach.
  ahead =
    walls.filter(wall => offsets[wall].dot(forward) > offsets[wall].dot(forward.turned()).abs())
  ahead.min_by(wall => offsets[wall].length()) else current
}
