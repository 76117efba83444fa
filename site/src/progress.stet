// What's remembered between visits.
import json { Json }
import ./board { Board, Mark }
import ./catalog { FoamNumber, foam_count }
import ./neighbors
import ./puzzle { Puzzle }

// A foam stays in `solved` even if it's started over.
pub data Progress { marks: Map<Int, List<Mark>> = Map(), solved: List<Int> = [] }
Progress is Json

pub fn Progress.note(edit self, number: FoamNumber, board: Board) {
  claim every earlier in old @solved { @solved.has(earlier) }
  claim every other, marks in old @marks { other == number or @marks.get(other) == marks }
  claim every other, _ in @marks { other == number or (old @marks).has(other) }
  claim @marks.get(number) == board.marks

  // Only this foam can be added to the solved ones, and it is just when its board is solved.
  claim every foam in @solved {
    (old @solved).has(foam) or (foam == number and neighbors.is_solved(board))
  }

  claim if neighbors.is_solved(board) { @solved.has(number) }

  // The page counts the solved foams by this list's size.
  claim if (old @solved).all_distinct(foam => foam) { @solved.all_distinct(foam => foam) }

  @marks[number] = board.marks
  if neighbors.is_solved(board) and not @solved.has(number) { @solved.push(number) }
}

// Saved marks that don't suit the puzzle give an unmarked board.
pub fn Progress.board_for(self, number: FoamNumber, puzzle: Puzzle) -> Board {
  claim result.puzzle == puzzle
  claim @marks.get(number) == result.marks or result.marks.all(mark => mark == :faint)

  // Whatever board was noted, its marks come back.
  claim every noted: Board {
    if noted.puzzle == puzzle and @marks.get(number) == noted.marks { result.marks == noted.marks }
  }

  marks = @marks.get(number) else return Board(puzzle)
  if marks.size != puzzle.walls.size { return Board(puzzle) }
  Board.marked(puzzle, marks) catch _ { Board(puzzle) }
}

// The next foam that's still to be solved, going round to the first after the last.
pub fn Progress.unsolved_after(self, number: FoamNumber) -> FoamNumber? {
  claim if result is some(next) { not @solved.has(next) }
  claim if result is none {
    every foam in 1..=foam_count { @solved.has(foam) }
  }

  for step in 0..foam_count {
    next = (number + step) % foam_count + 1
    if not @solved.has(next) { return next }
  }

  none
}
