// Help for a player who's stuck. A hint first says where to look, and can then make the move.
import ./board { Board }
import ./moves
import ./solver { Step, follows_from, is_answer }
import ./status { list_numbers }

pub type Hint = wrong_wall(wall: Int) | forced(step: Step)

// A mistake comes first, since nothing that's worked out from it can be trusted.
pub fn hint_for(board: Board) -> Hint? {
  // A wall is only called wrong if its mark is wrong in every answer.
  claim every answer: Board {
    if result is some(:wrong_wall(wall)) and is_answer(board.puzzle, answer) {
      board.marks[wall] == (if answer.is_inside_a_bubble(wall) { :kept } else { :popped })
    }
  }

  // However the player goes on, giving the starred cell to another bubble harms a ringed number.
  claim every ending: Board {
    if result is some(:forced(step)) and follows_from(board.puzzle, board.bubble_of, ending) {
      step.is_true_of(ending)
    }
  }

  solution = try solver.solve(board.puzzle)
  for i, wall in board.puzzle.walls {
    is_real = solution[wall.a] != solution[wall.b]
    if board.marks[i] == (if is_real { :popped } else { :kept }) { return :wrong_wall(i) }
  }

  :forced(try solver.steps(board.puzzle, board.bubble_of).min_by(difficulty))
}

// It's harder to see that a bubble will fall short than that it will be crowded.
fn difficulty(step: Step) -> Int { step.crowded.size + 2 * step.short.size }

pub fn explain(board: Board, hint: Hint) -> Text {
  match hint {
    :wrong_wall(wall) if board.marks[wall] == :popped =>
      "The gold wall is real, but it has been popped."
    :wrong_wall(_) => "The gold wall has been kept, but it isn’t real."
    :forced(step) => "Only one bubble can take the starred cell. {reason_for(board, step)}"
  }
}

fn reason_for(board: Board, step: Step) -> Text {
  var harms = List<Text>()
  if not step.crowded.is_empty() { harms.push("crowd {ringed(board, step.crowded)}") }
  if not step.short.is_empty() {
    harms.push("leave {ringed(board, step.short)} short of neighbors")
  }

  if harms.is_empty() { "No other can reach it." } else { "Any other would {harms.join(", or ")}." }
}

fn ringed(board: Board, bubbles: [Int]) -> Text {
  if bubbles.size == 1 { "the ringed {list_numbers(board, bubbles)}" } else { "a ringed number" }
}

pub fn follow(board: Board, hint: Hint) -> Board {
  match hint {
    :wrong_wall(wall) => board.with_mark(wall, :faint)
    :forced(step) => moves.grow(board, step.bubble, step.cell)
  }
}
