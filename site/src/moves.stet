// The things that a player can do to a board. Each fails with a Refusal if it would break a rule.
import ./board { Board, Mark, Refusal, fits }

pub table Tool | mark: Mark {
  pop          | :popped
  keep         | :kept
}

pub fn Tool.other(self) -> Tool {
  if self == :pop { :keep } else { :pop }
}

// Gives a wall the tool's mark, or makes it faint again if it has that already.
pub fn toggle(board: Board, wall: Int, tool: Tool) -> Board {
  require 0 <= wall < board.marks.size
  claim if succeeds {
    result.puzzle == board.puzzle
      and every i, mark in board.marks { i == wall or result.marks[i] == mark }
  }

  claim if board.marks[wall] == tool.mark { succeeds and result.marks[wall] == :faint }
  claim if succeeds and board.marks[wall] != tool.mark {
    if tool == :pop { result.is_inside_a_bubble(wall) } else { result.marks[wall] == :kept }
  }

  // A mark is only refused if it could be part of no solution.
  claim if fails {
    every owner: List<Int> {
      not fits(board.puzzle, board.marks.with_item_at(wall, tool.mark), owner)
    }
  }

  mark = board.marks[wall]

  // A wall that a bubble has flowed round is gone already. Leaving it unmarked means that putting
  // back any popped wall splits the bubble.
  if tool == :pop and mark == :faint and board.is_inside_a_bubble(wall) { return board }
  board.with_mark(wall, if mark == tool.mark { :faint } else { tool.mark })
}

// Whether these are boards for one puzzle, and each wall that was kept is still kept.
pub spec fn spares_kept_walls(before: Board, after: Board) -> Bool {
  after.puzzle == before.puzzle and every i, mark in before.marks {
    if mark == :kept { after.marks[i] == :kept }
  }
}

// Grows the bubble that `source` is in by one cell, if there's a faint wall between them. A
// numbered bubble can take a blank cell from another.
pub fn grow(board: Board, source: Int, cell: Int) -> Board {
  claim if succeeds { spares_kept_walls(board, result) }

  if board.bubble_of[source] == board.bubble_of[cell] { return board }
  wall = way_in(board, board.bubble_of[source], cell) else return board
  is_contested = board.is_claimed(source) and board.is_claimed(cell)
  (if is_contested { release(board, cell) } else { board }).with_mark(wall, :popped)
}

fn way_in(board: Board, bubble: Int, cell: Int) -> Int? {
  for i, wall in board.puzzle.walls {
    other = wall.across_from(cell) else continue
    if board.bubble_of[other] == bubble and board.marks[i] == :faint { return i }
  }

  none
}

// Takes a blank cell out of its bubble. The rest stays in one piece if it can.
pub fn release(board: Board, cell: Int) -> Board {
  claim succeeds and spares_kept_walls(board, result)
  claim succeeds and every i, wall in board.puzzle.walls {
    if not board.puzzle.is_numbered(cell) and wall.across_from(cell) is not none {
      result.marks[i] != :popped
    }
  }

  // Mending the rest pops no wall that stood between two bubbles.
  claim succeeds and fits(board.puzzle, result.marks, board.bubble_of)

  if board.puzzle.is_numbered(cell) { return board }
  var rest = copy board
  for i, wall in board.puzzle.walls {
    invariant every j, other in board.puzzle.walls {
      if rest.marks[j] == :popped {
        board.marks[j] == :popped and (j >= i or other.across_from(cell) is none)
      }
    }

    if board.marks[i] == :popped and wall.across_from(cell) is not none {
      rest = rest.with_mark(i, :faint)
    }
  }

  for i, wall in board.puzzle.walls {
    invariant spares_kept_walls(board, rest) and fits(board.puzzle, rest.marks, board.bubble_of)

    is_torn = board.is_inside_a_bubble(i) and not rest.is_inside_a_bubble(i)
    if is_torn and wall.across_from(cell) is none { rest = rest.with_mark(i, :popped) }
  }

  rest
}
