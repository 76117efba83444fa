import ./grids { played, wall_between }

test "a tool takes back its own mark, and replaces the other's" {
  tool = each(Tool.all)
  marked = toggle(played("1."), 0, tool)
  expect marked.marks == [tool.mark]
  expect toggle(marked, 0, tool).marks == [Mark.faint]
  expect toggle(marked, 0, tool.other()).marks == [tool.other().mark]
}

test "a wall that a bubble has flowed round can't be popped or kept" {
  board = played("1./..", popped: [(0, 1), (1, 3), (2, 3)])
  wall = wall_between(board.puzzle, 0, 2)
  expect toggle(board, wall, :pop) == board
  expect toggle(board, wall, :keep) fails Refusal.kept_wall_inside
}

test "a bubble grows through a faint wall, but not through a kept one or a corner" {
  board = played("1./..", kept: [(0, 2)])
  expect grow(board, 0, 1).bubble_of == [0, 0, 2, 3]
  expect grow(board, 0, 2) == board and grow(board, 0, 3) == board
}

test "a bubble can take another's blank cell, but not its number" {
  taken = grow(played("1.1", popped: [(1, 2)]), 0, 1)
  expect taken.bubble_of == [0, 0, 2]
  expect grow(taken, 0, 2) fails Refusal.two_numbers
}

test "a bubble that loses a cell holds together where it can" {
  board = release(played("1./..", popped: [(0, 1), (1, 3), (2, 3)]), 1)
  expect board.bubble_of == [0, 1, 0, 0]
  expect release(played("1..", popped: [(0, 1), (1, 2)]), 1).bubble_of == [0, 1, 2]
}

// Each names a wall. A drag crosses it, and the cell that's let go is on one side of it.
type Move = tap(u8, Tool) | drag(u8) | drag_back(u8) | let_go(u8)

fn made(board: Board, move: Move) -> Board {
  walls = board.puzzle.walls
  match move {
    :tap(i, tool) => toggle(board, Int(i) % walls.size, tool)
    :drag(i) => grow(board, walls[Int(i) % walls.size].a, walls[Int(i) % walls.size].b)
    :drag_back(i) => grow(board, walls[Int(i) % walls.size].b, walls[Int(i) % walls.size].a)
    :let_go(i) => release(board, walls[Int(i) % walls.size].b)
  }
}

test "after any moves, each popped wall is needed, and letting a cell go parts no others" (
  moves: List<Move>,
) {
  var board = played("2.../..2./2...")
  for move in moves {
    board = made(board, move) catch _ { continue }
    expect board.marks.count(mark => mark == :popped) == 12 - Set.of(board.bubble_of).size
  }

  for cell in [1, 5, 10] {
    rest = release(board, cell)
    for i, wall in board.puzzle.walls {
      expect rest.is_inside_a_bubble(i)
        == (board.is_inside_a_bubble(i) and wall.across_from(cell) is none)
    }
  }
}
