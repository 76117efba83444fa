import ./grids { played }

test "two bubbles are neighbors once, however many walls they share" {
  board = played("1../..1", popped: [(0, 1), (1, 2), (3, 4), (4, 5)])
  expect settled(board, 0) == [5] and is_solved(board)
}

test "meeting at a point doesn't count" {
  expect settled(played("22/22"), 0) == [1, 2]
  expect is_solved(played("22/22")) and not is_solved(played("33/33"))
}

test "a board isn't solved while a cell has no number, or a number is short" {
  expect not is_solved(played("11."))
  expect is_solved(played("11.", popped: [(1, 2)]))
  expect not is_solved(played("12.", popped: [(1, 2)]))
}

test "a bubble is crowded once it has more numbered neighbors than its number" {
  expect is_crowded(played("111"), 1)
  expect not is_crowded(played("121"), 1)
}

test "blank neighbors don't crowd a bubble while they could still merge" {
  expect not is_crowded(played("1.2/..."), 0)
  expect not is_crowded(played("1.2/...", kept: [(0, 1), (0, 3)]), 0)
  expect not is_crowded(played("12/..", popped: [(2, 3)], kept: [(0, 2)]), 0)
}

test "a blank neighbor counts once kept walls cut it off from the others" {
  board = played("12/..", popped: [(2, 3)], kept: [(0, 2), (1, 3)])
  expect settled(board, 0) == [1, board.bubble_of[2]] and is_crowded(board, 0)
}

test "a blank neighbor never hides numbered ones" {
  expect settled(played(".12/.2.", kept: [(0, 1)]), 1) == [2, 4]
}

test "a blank neighbor that could join either of two others doesn't hide that they're two" {
  board = played(".1./...", popped: [(4, 5)], kept: [(0, 1), (1, 2), (1, 4), (2, 5)])
  expect settled(board, 1).sorted() == [2, 5] and is_crowded(board, 1)
}

test "nor does a numbered neighbor, which stays a settled contact" {
  board = played("21./...", popped: [(4, 5)], kept: [(1, 2), (1, 4), (2, 5)])
  expect settled(board, 1) == [0] and sure_count(board, 1) == 2 and is_crowded(board, 1)
}

test "three blank neighbors count as three once each is cut off from both the others" {
  // One is the left of the middle row, one is its right, and the third runs below them both.
  kept = [(0, 4), (1, 5), (3, 7), (4, 5), (4, 8), (6, 7)]
  popped = [(0, 1), (1, 2), (2, 3), (5, 6), (7, 11), (10, 11), (9, 10), (8, 9)]
  board = played("2.../..../....", popped: popped, kept: kept)
  expect settled(board, 0).size == 3 and is_crowded(board, 0)
  expect not is_crowded(played("2.../..../....", popped: popped, kept: kept[..5]), 0)
}
