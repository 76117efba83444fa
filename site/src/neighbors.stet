// How a bubble's neighbors are counted, and what the count says about the board.
import ./board { Board, fits }
import ./puzzle { Puzzle, Wall }

// The rule as the brief gives it: how many other bubbles share a wall with this one.
pub spec fn neighbor_count(puzzle: Puzzle, owner: [Int], bubble: Int) -> Int {
  require owner.size == puzzle.cell_count()

  range_list(0, owner.size).count(other => share_a_wall(puzzle, owner, bubble, other))
}

spec fn share_a_wall(puzzle: Puzzle, owner: [Int], bubble: Int, other: Int) -> Bool {
  require owner.size == puzzle.cell_count()

  other != bubble and any wall in puzzle.walls {
    (owner[wall.a] == bubble and owner[wall.b] == other)
      or (owner[wall.b] == bubble and owner[wall.a] == other)
  }
}

// Whether this wall has one of these bubbles on each side.
pub fn divides(board: Board, wall: Wall, first: Int, second: Int) -> Bool {
  sides = (board.bubble_of[wall.a], board.bubble_of[wall.b])
  sides == (first, second) or sides == (second, first)
}

// The bubbles beside this one as the board stands. Some of them may yet be merged.
fn touching(board: Board, bubble: Int) -> List<Int> {
  claim result.size == neighbor_count(board.puzzle, board.bubble_of, bubble)
  claim result.all_distinct(other => other)
  claim every other in result { share_a_wall(board.puzzle, board.bubble_of, bubble, other) }

  prove board.puzzle.cells() == range_list(0, board.bubble_of.size)
  board.puzzle.cells().filter(
    other => other != bubble and board.puzzle.walls.any(wall => divides(board, wall, bubble, other))
  )
}

// Two bubbles can never become one if each has a number, or if a wall between them is kept.
fn are_distinct(board: Board, first: Int, second: Int) -> Bool {
  claim if result { stay_apart(board, first, second) }

  if first == second { return false }
  if board.puzzle.is_numbered(first) and board.puzzle.is_numbered(second) { return true }
  for i, wall in board.puzzle.walls {
    if board.marks[i] == :kept and divides(board, wall, first, second) { return true }
  }

  false
}

spec fn stay_apart(board: Board, first: Int, second: Int) -> Bool {
  every owner: List<Int> {
    if fits(board.puzzle, board.marks, owner) { owner[first] != owner[second] }
  }
}

// The neighbors that this bubble has however the faint walls turn out. These are the numbered
// bubbles beside it, and any blank ones that kept walls cut off from it and from all the rest.
pub fn settled(board: Board, bubble: Int) -> List<Int> {
  require board.puzzle.is_numbered(bubble)
  claim are_settled(board, bubble, result)
  claim every other in touching(board, bubble) {
    if board.puzzle.is_numbered(other) { result.has(other) }
  }

  beside = touching(board, bubble)
  var found = beside.filter(other => board.puzzle.is_numbered(other))
  for other in beside {
    invariant are_settled(board, bubble, found)

    if are_distinct(board, bubble, other)
        and found.all(earlier => are_distinct(board, earlier, other)) {
      found.push(other)
    }
  }

  found
}

spec fn are_settled(board: Board, bubble: Int, others: [Int]) -> Bool {
  every i, other in others {
    share_a_wall(board.puzzle, board.bubble_of, bubble, other)
      and stay_apart(board, bubble, other)
      and every earlier in 0..i { stay_apart(board, others[earlier], other) }
  }
}

pub fn is_crowded(board: Board, bubble: Int) -> Bool {
  // Nobody is told to take back a mark that was right: however the faint walls turn out, a bubble
  // that's flagged has more neighbors than its number.
  claim if result {
    board.puzzle.numbers[bubble] is some(limit) and every owner: List<Int> {
      if fits(board.puzzle, board.marks, owner) {
        neighbor_count(board.puzzle, owner, bubble) > limit
      }
    }
  }

  number = board.puzzle.numbers[bubble] else return false
  others = settled(board, bubble)
  prove every owner: List<Int> {
    if fits(board.puzzle, board.marks, owner) {
      neighbor_count(board.puzzle, owner, bubble) >= others.size
    }
  } by {
    if fits(board.puzzle, board.marks, owner) {
      settled_neighbors_last(board, bubble, others, owner)
    }
  }

  others.size > number
}

// Each settled neighbor grows into a different neighbor of the finished bubble.
proof fn settled_neighbors_last(board: Board, bubble: Int, others: [Int], owner: List<Int>) {
  require 0 <= bubble < board.puzzle.cell_count(), board.puzzle.is_numbered(bubble)
  require are_settled(board, bubble, others), fits(board.puzzle, board.marks, owner)
  claim neighbor_count(board.puzzle, owner, bubble) >= others.size

  finished =
    range_list(0, owner.size).filter(other => share_a_wall(board.puzzle, owner, bubble, other))
  prove every other in others { share_a_wall(board.puzzle, owner, bubble, owner[other]) }
  prove every other in others { range_list(0, owner.size)[owner[other]] == owner[other] }
  prove every other in others { range_list(0, owner.size).has(owner[other]) }
  prove every other in others { finished.has(owner[other]) }
  prove every i, other in others {
    every earlier in 0..i { owner[others[earlier]] != owner[other] }
  }

  pigeonhole(others, other => owner[other], finished)
}

// Faint walls count as standing, so nobody has to keep them one by one.
pub fn is_solved(board: Board) -> Bool {
  claim result == every bubble in board.bubble_of {
    board.puzzle.numbers[bubble] is some(number)
      and number == neighbor_count(board.puzzle, board.bubble_of, bubble)
  }

  board.bubble_of.all(
    bubble => board.puzzle.numbers[bubble] is some(number)
      and number == touching(board, bubble).size
  )
}
