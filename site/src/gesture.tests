import ./board { Mark }
import ./foam { Edge }
import ./grids { played }
import ./samples { level_at, level_count }

// Four unit squares in a row, with walls at x = 1, 2 and 3.
fn strip() -> Foam {
  Foam {
    corners: List.filled_by(10, i => Point { x: F64(i % 5), y: F64(i / 5) }),
    cells: List.filled_by(4, i => [i, i + 1] + [i + 6, i + 5]),
    walls: played("1..1").puzzle.walls,
    edges: List.filled_by(3, i => Edge { from: i + 1, to: i + 6 }),
    cell_width: 1.0,
  }
}

// The cells are 50 pixels wide on the screen.
const pixel = 0.02

fn swept(board: Board, tool: Tool, xs: [F64]) -> Gesture {
  var gesture = Gesture(strip(), board, tool, Point { x: xs[0], y: 0.5 })
  for x in xs[1..] { gesture.move_to(strip(), Point { x, y: 0.5 }, pixel) }
  gesture.lift(strip())
  gesture
}

test "a tap marks the nearest wall, even if the hand shakes" {
  expect swept(played("1..1"), :pop, [1.9, 2.05]).board == played("1..1", popped: [(1, 2)])
  expect swept(played("1..1"), :keep, [1.9]).board == played("1..1", kept: [(1, 2)])
}

test "a tap in a cell lets it go, but a drag that ends where it began doesn't" {
  board = played("1..1", popped: [(0, 1)])
  expect swept(board, :pop, [1.5]).board == played("1..1")
  expect swept(board, :pop, [1.5, 0.5, 1.5]).board == board
}

test "a quick drag takes every cell on its way, and stops at another number" {
  gesture = swept(played("1..1"), :pop, [-0.5, 3.5])
  expect gesture.board.bubble_of == [0, 0, 0, 3] and gesture.refusal == Refusal.two_numbers
}

test "a drag that only grazes a cell leaves it alone" {
  expect swept(played("1..1"), :pop, [0.5, 2.05]).board.bubble_of == [0, 0, 2, 3]
}

test "a drag keeps the faint walls that it crosses" {
  board = swept(played("1..1", popped: [(1, 2)]), :keep, [0.5, 3.5, 0.5]).board
  expect board.marks == [Mark.kept, Mark.popped, Mark.kept]
}

test "on every foam, a drag through the middle of a wall marks that wall and no other" {
  level = level_at(each(1..=level_count))
  (foam, puzzle) = (level.foam, level.puzzle)
  tool = each(Tool.all)
  for i, wall in puzzle.walls {
    var gesture = Gesture(foam, Board(puzzle), tool, foam.center(wall.a))
    for place in [foam.middle(i), foam.center(wall.b)] { gesture.move_to(foam, place, 0.003) }
    gesture.lift(foam)
    if tool == :pop and puzzle.is_numbered(wall.a) and puzzle.is_numbered(wall.b) {
      expect gesture.board == Board(puzzle) and gesture.refusal == Refusal.two_numbers
    } else {
      expect gesture.board == Board(puzzle).with_mark(i, tool.mark)
    }
  }
}
