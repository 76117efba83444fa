import ./catalog { foam_count, load }
import ./grids { played }
import ./moves { Tool }
import ./neighbors { is_solved }
import ./status { crowded_bubbles }

fn said(board: Board) -> Text { explain(board, hint_for(board) else return "") }

expect said(played("11.")) == "Only one bubble can take the starred cell. No other can reach it."
expect said(played("11.", kept: [(1, 2)])) == "The gold wall has been kept, but it isn’t real."

test "hints alone solve every foam, and nothing is called crowded on the way" {
  set_time_limit(120s)
  var board = Board(load(each(1..=foam_count)).puzzle)
  for _ in 0..board.puzzle.numbers.count(number => number is none) {
    board = follow(board, hint_for(board) else panic("the hints ran out"))
    expect crowded_bubbles(board).is_empty()
  }

  expect is_solved(board) and hint_for(board) is none
}

test "hints lead out of any mess" (taps: List<(u8, Tool)>) {
  var board = Board(load(4).puzzle)
  for (wall, tool) in taps {
    board = moves.toggle(board, Int(wall) % board.marks.size, tool) catch _ { continue }
  }

  for _ in 0..2 * board.marks.size { board = follow(board, hint_for(board) else break) }
  expect is_solved(board)
}
