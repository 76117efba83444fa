// How a bubble's neighbors are counted, and what the count says about the board.
import ./board { Board, fits }
import ./puzzle { Puzzle, Wall }

// The rule as the brief gives it: how many other bubbles share a wall with this one.
pub spec fn neighbor_count(puzzle: Puzzle, owner: [Int], bubble: Int) -> Int {
  require owner.size == puzzle.cell_count()

  range_list(0, owner.size).count(other => share_a_wall(puzzle, owner, bubble, other))
}

pub spec fn share_a_wall(puzzle: Puzzle, owner: [Int], bubble: Int, other: Int) -> Bool {
  require owner.size == puzzle.cell_count()

  other != bubble and any wall in puzzle.walls {
    (owner[wall.a] == bubble and owner[wall.b] == other)
      or (owner[wall.b] == bubble and owner[wall.a] == other)
  }
}

// Whether this wall has one of these bubbles on each side.
pub fn divides(board: Board, wall: Wall, first: Int, second: Int) -> Bool {
  sides = (board.bubble_of[wall.a], board.bubble_of[wall.b])
  sides == (first, second) or sides == (second, first)
}

// The bubbles beside this one as the board stands. Some of them may yet be merged.
pub fn touching(board: Board, bubble: Int) -> List<Int> {
  claim result.size == neighbor_count(board.puzzle, board.bubble_of, bubble)
  claim result.all_distinct(other => other)
  claim every other in result { share_a_wall(board.puzzle, board.bubble_of, bubble, other) }
  claim every other: Int {
    if share_a_wall(board.puzzle, board.bubble_of, bubble, other) { result.has(other) }
  }

  prove board.puzzle.cells() == range_list(0, board.bubble_of.size)
  own_walls = board.puzzle.walls.filter(
    wall => board.bubble_of[wall.a] == bubble or board.bubble_of[wall.b] == bubble
  )
  prove every other in 0..board.bubble_of.size {
    share_a_wall(board.puzzle, board.bubble_of, bubble, other)
      == (other != bubble and own_walls.any(wall => divides(board, wall, bubble, other)))
  }

  board.puzzle.cells()
    .filter(other => other != bubble and own_walls.any(wall => divides(board, wall, bubble, other)))
}

// Two bubbles can never become one if each has a number, or if a wall between them is kept.
fn are_distinct(board: Board, first: Int, second: Int) -> Bool {
  claim result == stay_apart(board, first, second)

  if first == second { return false }
  if board.puzzle.is_numbered(first) and board.puzzle.is_numbered(second) { return true }
  for i, wall in board.puzzle.walls {
    if board.marks[i] == :kept and divides(board, wall, first, second) { return true }
  }

  spec (stays, goes) = if board.puzzle.is_numbered(first) {
    (first, second)
  } else {
    (second, first)
  }

  spec joined = board.bubble_of.map(bubble => if bubble == goes { stays } else { bubble })
  prove if is_bubble(board, first) and is_bubble(board, second) {
    fits(board.puzzle, board.marks, joined) and joined[first] == joined[second]
  }

  false
}

spec fn is_bubble(board: Board, name: Int) -> Bool {
  0 <= name < board.bubble_of.size and board.bubble_of[name] == name
}

// What the brief calls provably distinct: no way of deciding the faint walls joins these bubbles.
spec fn stay_apart(board: Board, first: Int, second: Int) -> Bool {
  is_bubble(board, first) and is_bubble(board, second) and every owner: List<Int> {
    if fits(board.puzzle, board.marks, owner) { owner[first] != owner[second] }
  }
}

// The neighbors that this bubble has however the faint walls turn out. These are the numbered
// bubbles beside it, and as many blank ones as kept walls cut off from it and from all the rest.
pub fn settled(board: Board, bubble: Int) -> List<Int> {
  require board.puzzle.is_numbered(bubble)
  claim are_settled(board, bubble, result)
  claim every other in touching(board, bubble) {
    if board.puzzle.is_numbered(other) { result.has(other) }
  }

  // No other choice of blank neighbors would give more.
  claim every blanks: List<Int> {
    if are_settled(board, bubble, blanks) and are_cut_off(board, bubble, blanks) {
      blanks.size <= result.count(other => not board.puzzle.is_numbered(other))
    }
  }

  beside = lasting_neighbors(board, bubble)
  numbered = beside.filter(other => board.puzzle.is_numbered(other))
  cut_off = beside.filter(other => numbered.all(known => are_distinct(board, known, other)))
  blank = most_distinct(board, cut_off)
  prove every other in blank { not board.puzzle.is_numbered(other) }
  prove blank.count(other => not board.puzzle.is_numbered(other)) == blank.size
  prove every blanks: List<Int> {
    if are_settled(board, bubble, blanks) and are_cut_off(board, bubble, blanks) {
      are_distinct_among(board, cut_off, blanks)
    }
  }

  numbered + blank
}

// How many neighbors this bubble is sure to have. That can be more than are `settled`: two blank
// bubbles with a kept wall between them count as two, even if either could join a numbered one.
pub fn sure_count(board: Board, bubble: Int) -> Int {
  require board.puzzle.is_numbered(bubble)
  claim every others: List<Int> {
    if are_settled(board, bubble, others) { others.size <= result }
  }

  claim any others: List<Int> { are_settled(board, bubble, others) and others.size == result }
  claim every owner: List<Int> {
    if fits(board.puzzle, board.marks, owner) {
      neighbor_count(board.puzzle, owner, bubble) >= result
    }
  }

  others = most_distinct(board, lasting_neighbors(board, bubble))
  prove every owner: List<Int> {
    if fits(board.puzzle, board.marks, owner) {
      neighbor_count(board.puzzle, owner, bubble) >= others.size
    }
  } by {
    if fits(board.puzzle, board.marks, owner) {
      settled_neighbors_last(board, bubble, others, owner)
    }
  }

  others.size
}

// The bubbles beside this one that can never become part of it.
fn lasting_neighbors(board: Board, bubble: Int) -> List<Int> {
  require board.puzzle.is_numbered(bubble)
  claim are_bubbles(board, result)
  claim every other: Int {
    result.has(other)
      == (share_a_wall(board.puzzle, board.bubble_of, bubble, other)
        and stay_apart(board, bubble, other))
  }

  touching(board, bubble).filter(other => are_distinct(board, bubble, other))
}

// As many of these bubbles as possible, of which no two can merge. A blank one may stand in the way
// of two others, so each is tried both ways. That's quick, since kept walls can't part more than
// four blank bubbles from each other on a flat foam.
fn most_distinct(board: Board, bubbles: [Int]) -> List<Int> {
  proved require are_bubbles(board, bubbles)
  claim are_distinct_among(board, bubbles, result)
  claim every rival: List<Int> {
    if are_distinct_among(board, bubbles, rival) { rival.size <= result.size }
  }

  blank = bubbles.first_where(bubble => not board.puzzle.is_numbered(bubble)) else {
    prove every rival: List<Int> {
      if are_distinct_among(board, bubbles, rival) { rival.size <= bubbles.size }
    } by {
      pigeonhole(rival, bubble => bubble, bubbles)
    }

    return bubbles
  }

  apart = bubbles.filter(other => are_distinct(board, other, blank))
  rest = bubbles.filter(other => other != blank)
  (with_it, without_it) = (most_distinct(board, apart), most_distinct(board, rest))
  prove every rival: List<Int> {
    if are_distinct_among(board, bubbles, rival) {
      rival.size <= max(with_it.size + 1, without_it.size)
    }
  } by {
    // Any other choice either has this blank bubble or doesn't, so one of the searches covers it.
    if rival.find(blank) is some(at) {
      prove are_distinct_among(board, apart, rival.without(at))
    } else {
      prove are_distinct_among(board, rest, rival)
    }
  }

  if without_it.size > with_it.size { without_it } else { with_it + [blank] }
}

// Whether each of `others` is distinct from all of this bubble's numbered neighbors.
spec fn are_cut_off(board: Board, bubble: Int, others: [Int]) -> Bool {
  every known in 0..board.bubble_of.size {
    if board.puzzle.is_numbered(known)
        and share_a_wall(board.puzzle, board.bubble_of, bubble, known) {
      every other in others { stay_apart(board, known, other) }
    }
  }
}

spec fn are_bubbles(board: Board, names: [Int]) -> Bool {
  names.all_distinct(name => name) and every name in names { is_bubble(board, name) }
}

spec fn are_distinct_among(board: Board, bubbles: [Int], chosen: [Int]) -> Bool {
  every i, bubble in chosen {
    bubbles.has(bubble) and every earlier in 0..i { stay_apart(board, chosen[earlier], bubble) }
  }
}

spec fn are_settled(board: Board, bubble: Int, others: [Int]) -> Bool {
  every i, other in others {
    share_a_wall(board.puzzle, board.bubble_of, bubble, other)
      and stay_apart(board, bubble, other)
      and every earlier in 0..i { stay_apart(board, others[earlier], other) }
  }
}

pub fn is_crowded(board: Board, bubble: Int) -> Bool {
  // Nobody is told to take back a mark that was right: however the faint walls turn out, a bubble
  // that's flagged has more neighbors than its number.
  claim if result {
    board.puzzle.numbers[bubble] is some(limit) and every owner: List<Int> {
      if fits(board.puzzle, board.marks, owner) {
        neighbor_count(board.puzzle, owner, bubble) > limit
      }
    }
  }

  // The brief asks for more than that: the neighbors that are too many are provably distinct.
  claim if result {
    board.puzzle.numbers[bubble] is some(limit)
      and any others: List<Int> { are_settled(board, bubble, others) and others.size > limit }
  }

  // Nor is one missed, whichever of its neighbors are the ones that are too many.
  claim every others: List<Int> {
    if board.puzzle.numbers[bubble] is some(limit)
        and are_settled(board, bubble, others)
        and others.size > limit {
      result
    }
  }

  number = board.puzzle.numbers[bubble] else return false
  sure_count(board, bubble) > number
}

// Each settled neighbor grows into a different neighbor of the finished bubble.
proof fn settled_neighbors_last(board: Board, bubble: Int, others: [Int], owner: List<Int>) {
  require 0 <= bubble < board.puzzle.cell_count(), board.puzzle.is_numbered(bubble)
  require are_settled(board, bubble, others), fits(board.puzzle, board.marks, owner)
  claim neighbor_count(board.puzzle, owner, bubble) >= others.size

  finished =
    range_list(0, owner.size).filter(other => share_a_wall(board.puzzle, owner, bubble, other))
  prove every other in others { share_a_wall(board.puzzle, owner, bubble, owner[other]) }
  prove every other in others { range_list(0, owner.size)[owner[other]] == owner[other] }
  prove every other in others { range_list(0, owner.size).has(owner[other]) }
  prove every other in others { finished.has(owner[other]) }
  prove every i, other in others {
    every earlier in 0..i { owner[others[earlier]] != owner[other] }
  }

  pigeonhole(others, other => owner[other], finished)
}

// Faint walls count as standing, so nobody has to keep them one by one.
pub fn is_solved(board: Board) -> Bool {
  claim result == every bubble in board.bubble_of {
    board.puzzle.numbers[bubble] is some(number)
      and number == neighbor_count(board.puzzle, board.bubble_of, bubble)
  }

  board.bubble_of.all(
    bubble => board.puzzle.numbers[bubble] is some(number)
      and number == touching(board, bubble).size
  )
}
