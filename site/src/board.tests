import ./grids { grid, played, wall_between }

expect Board(grid("1./.1")).bubble_of == [0, 1, 2, 3]

test "popped walls merge cells into a bubble that's named by its number" {
  board = played("..1/1..", popped: [(0, 1), (1, 2)])
  expect board.bubble_of == [2, 2, 2, 3, 4, 5]
  expect board.is_claimed(0) and not board.is_claimed(4)
}

test "two numbers can't be merged, even through blank cells" {
  expect played("11", popped: [(0, 1)]) fails Refusal.two_numbers
  expect played("1..1", popped: [(0, 1), (2, 3), (1, 2)]) fails Refusal.two_numbers
}

test "a bubble can't flow round a kept wall" {
  expect played("1./..", popped: [(0, 1), (1, 3), (2, 3)], kept: [
    (0, 2),
  ]) fails Refusal.kept_wall_inside
}

test "putting a wall back splits its bubble" {
  board = played("1..", popped: [(0, 1), (1, 2)])
  split = board.with_mark(wall_between(board.puzzle, 0, 1), each(Mark.faint, Mark.kept))
  expect not split.is_claimed(1) and split.bubble_of[1] == split.bubble_of[2]
}
