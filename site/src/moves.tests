import ./grids { played, wall_between }

test "a tool takes back its own mark, and replaces the other's" {
  tool = each(Tool.all)
  marked = toggle(played("1."), 0, tool)
  expect marked.marks == [tool.mark]
  expect toggle(marked, 0, tool).marks == [Mark.faint]
  expect toggle(marked, 0, tool.other()).marks == [tool.other().mark]
}

test "a wall that a bubble has flowed round can't be popped or kept" {
  board = played("1./..", popped: [(0, 1), (1, 3), (2, 3)])
  wall = wall_between(board.puzzle, 0, 2)
  expect toggle(board, wall, :pop) == board
  expect toggle(board, wall, :keep) fails Refusal.kept_wall_inside
}

test "a bubble grows through a faint wall, but not through a kept one or a corner" {
  board = played("1./..", kept: [(0, 2)])
  expect blow(board, 0, 1).bubble_of == [0, 0, 2, 3]
  expect blow(board, 0, 2) == board and blow(board, 0, 3) == board
}

test "a bubble can take another's blank cell, but not its number" {
  taken = blow(played("1.1", popped: [(1, 2)]), 0, 1)
  expect taken.bubble_of == [0, 0, 2]
  expect blow(taken, 0, 2) fails Refusal.two_numbers
}

test "a bubble that loses a cell holds together where it can" {
  board = release(played("1./..", popped: [(0, 1), (1, 3), (2, 3)]), 1)
  expect board.bubble_of == [0, 1, 0, 0]
  expect release(played("1..", popped: [(0, 1), (1, 2)]), 1).bubble_of == [0, 1, 2]
}
