// Says in a sentence how a board stands.
import ./board { Board, Refusal }
import ./neighbors
import ./shut_off

pub table explain(refusal: Refusal) -> Str {
  :two_numbers      => "That wall has to stay: a bubble holds only one number."
  :kept_wall_inside => "A kept wall can't have the same bubble on both sides."
}

pub fn crowded_bubbles(board: Board) -> List<Int> {
  claim every cell in 0..board.puzzle.cell_count() {
    result.has(cell) == neighbors.is_crowded(board, cell)
  }

  board.puzzle.numbered_cells().filter(bubble => neighbors.is_crowded(board, bubble))
}

pub fn describe(board: Board) -> Text {
  bubbles = board.puzzle.numbered_cells()
  if neighbors.is_solved(board) {
    return "All {bubbles.size} bubbles have just the neighbors they wanted."
  }

  crowded = crowded_bubbles(board)
  if crowded is [bubble] {
    count = neighbors.sure_count(board, bubble)
    return "The red {list_numbers(board, crowded)} is crowded: it touches {count} different bubbles."
  }

  if not crowded.is_empty() {
    return "{crowded.size} red bubbles are crowded: they touch too many others."
  }

  stuck = shut_off.cells(board).size
  if stuck > 0 {
    return "Kept walls shut {stuck.with_noun("cell", "cells")} off from every number."
  }

  loose = board.puzzle.cells().count(cell => not board.is_claimed(cell))
  if loose > 0 {
    return "{loose.with_noun("cell still needs", "cells still need")} a number."
  }

  short =
    bubbles.filter(bubble => board.puzzle.numbers[bubble] != neighbors.sure_count(board, bubble))
  verb = if short.size == 1 { "has" } else { "have" }
  "Every cell is taken, but the {list_numbers(board, short)} with unlit dots {verb} too few neighbors."
}

// The numbers on these bubbles, as in "2, 3 and 5".
pub fn list_numbers(board: Board, bubbles: [Int]) -> Text {
  var words =
    bubbles.filter_map(bubble => board.puzzle.numbers[bubble]).sorted().map(number => "{number}")
  last = words.pop() else ""
  if words.is_empty() { last } else { "{words.join(", ")} and {last}" }
}
