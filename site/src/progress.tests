import ./grids { grid, played }

test "a board comes back as it was left, and stays solved after starting over" {
  var progress = Progress {}
  board = played("11.", popped: [(1, 2)])
  progress.note(7, board)
  progress.note(7, board)
  expect progress.board_for(7, board.puzzle) == board
  progress.note(7, played("11."))
  expect progress.board_for(7, board.puzzle) == played("11.") and progress.solved == [7]
}

test "a foam isn't recorded while a cell is loose, or a count is too high or too low" {
  var progress = Progress {}
  progress.note(7, played(each("11.", "111", "131")))
  expect progress.solved.is_empty()
}

test "saved marks that break the rules, or are for another puzzle, are dropped" {
  var progress = Progress {}
  progress.marks[1] = List.filled(each(1, 2, 3), Mark.popped)
  expect progress.board_for(1, grid("1.1")) == played("1.1")
}

expect Progress { solved: [8] }.unsolved_after(7) == 9
expect Progress { solved: [1, 35, 36] }.unsolved_after(35) == 2
expect Progress { solved: List.filled_by(foam_count, i => i + 1) }.unsolved_after(9) is none
