import ./catalog { load }
import ./grids { played, scribbled, solved }
import ./moves { Tool }
import ./neighbors { is_solved }
import ./samples { level_at, level_count }
import ./status { crowded_bubbles }

fn said(board: Board) -> Text { explain(board, hint_for(board) else return "") }

expect said(played("11.")) == "Only one bubble can take the starred cell. No other can reach it."
expect said(played("11.", kept: [(1, 2)])) == "The gold wall has been kept, but it isn’t real."

fn reason(crowded: List<Int>, short: List<Int>) -> Text {
  reason_for(played("1234."), Step { cell: 4, bubble: 3, crowded, short })
}

test reason {
  [1], []    => "Any other would crowd the ringed 2."
  [], [2]    => "Any other would leave the ringed 3 short of neighbors."
  [0], [3]   => "Any other would crowd the ringed 1, or leave the ringed 4 short of neighbors."
  [0, 1], [] => "Any other would crowd a ringed number."
}

test "hints alone solve every foam, and nothing is called crowded on the way" {
  set_time_limit(120s)
  var board = Board(level_at(each(1..=level_count)).puzzle)
  for _ in 0..board.puzzle.numbers.count(number => number is none) {
    board = follow(board, hint_for(board) else panic("the hints ran out"))
    expect crowded_bubbles(board).is_empty()
  }

  expect is_solved(board) and hint_for(board) is none
}

test "hints lead out of any mess" (taps: List<(u8, Tool)>) {
  var board = Board(load(4).puzzle)
  for (wall, tool) in taps {
    board = moves.toggle(board, Int(wall) % board.marks.size, tool) catch _ { continue }
  }

  for _ in 0..2 * board.marks.size { board = follow(board, hint_for(board) else break) }
  expect is_solved(board)
}

test "on every foam, hints point at just the wrong marks, and then finish from the right ones" {
  set_time_limit(120s)
  number = each(1..=level_count)
  answer = solved(level_at(number).puzzle)
  var board = scribbled(answer.puzzle, answer.marks.size / 2, number)
  marks = copy board.marks
  for wall, mark in marks {
    if mark == :faint or (mark == :popped) == answer.is_inside_a_bubble(wall) { continue }
    expect hint_for(board) == Hint.wrong_wall(wall)
    board = follow(board, :wrong_wall(wall))
    expect board.marks[wall] == :faint
  }

  for _ in answer.bubble_of {
    hint = hint_for(board) else break
    expect hint is :forced(step) and answer.bubble_of[step.cell] == step.bubble
    board = follow(board, hint)
  }

  expect board.bubble_of == answer.bubble_of
}
