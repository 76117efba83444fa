// The player's marks on the walls, and the bubbles that they make.
import json { Json }
import ./puzzle { Puzzle }

pub type Mark = faint | kept | popped
Mark is Json

pub type Refusal = two_numbers | kept_wall_inside

// A bubble is named by one of its cells, and `bubble_of` gives that name for each cell.
pub type Board {
  pub readonly puzzle: Puzzle,
  pub readonly marks: List<Mark>,
  pub readonly bubble_of: List<Int>,
}
  claim @marks.size == @puzzle.walls.size
  claim fits(@puzzle, @marks, @bubble_of)
  // Cells only share a bubble if the popped walls leave them no choice.
  claim every owner: List<Int> {
    if fits(@puzzle, @marks, owner) { grows_into(@bubble_of, owner) }
  }

// Whether `owner` divides the cells into bubbles in a way that the marks allow. Every solution that
// the player can reach without taking a mark back is such a division.
pub spec fn fits(puzzle: Puzzle, marks: [Mark], owner: [Int]) -> Bool {
  owner.size == puzzle.cell_count()
    and (every cell in 0..owner.size { 0 <= owner[cell] < owner.size })
    // A numbered cell names its own bubble, so no bubble has two numbers.
    and (every cell in 0..owner.size {
      if puzzle.is_numbered(cell) { owner[cell] == cell }
    })
    and (every i, wall in puzzle.walls {
      if marks[i] == :popped { owner[wall.a] == owner[wall.b] }
    })
    and (every i, wall in puzzle.walls {
      if marks[i] == :kept { owner[wall.a] != owner[wall.b] }
    })
}

// Whether each of these bubbles lies within one of `owner`'s.
pub spec fn grows_into(bubble_of: [Int], owner: [Int]) -> Bool {
  every cell in 0..bubble_of.size { owner[bubble_of[cell]] == owner[cell] }
}

// Whatever passes through every popped wall is the same all over a bubble.
pub proof fn is_in_one_piece(board: Board, is_wet: [Bool], cell: Int) {
  require is_wet.size == board.bubble_of.size, 0 <= cell < is_wet.size
  require every i, wall in board.puzzle.walls {
    if board.marks[i] == :popped { is_wet[wall.a] == is_wet[wall.b] }
  }

  claim is_wet[cell] == is_wet[board.bubble_of[cell]]

  // Otherwise the part that's like `cell` could be a bubble of its own.
  if is_wet[cell] != is_wet[board.bubble_of[cell]] {
    split = range_list(0, is_wet.size)
      .map(
        other => if board.bubble_of[other] == board.bubble_of[cell]
            and is_wet[other] == is_wet[cell] {
          cell
        } else {
          board.bubble_of[other]
        }
      )
    prove fits(board.puzzle, board.marks, split)
    prove grows_into(board.bubble_of, split)
  }
}

pub fn Board.new(puzzle: Puzzle) -> Board {
  claim result.puzzle == puzzle and result.marks.all(mark => mark == :faint)

  Board { puzzle, marks: List.filled(puzzle.walls.size, Mark.faint), bubble_of: puzzle.cells() }
}

pub fn Board.marked(puzzle: Puzzle, marks: [Mark]) -> Board {
  require marks.size == puzzle.walls.size
  claim if succeeds { result.puzzle == puzzle and result.marks == marks }

  // Marks are only refused if they could be part of no solution.
  claim if fails {
    every owner: List<Int> { not fits(puzzle, marks, owner) }
  }

  var bubble_of = puzzle.cells()
  for i, wall in puzzle.walls {
    invariant bubble_of.size == puzzle.cell_count()
    invariant every cell in 0..bubble_of.size { 0 <= bubble_of[cell] < bubble_of.size }

    invariant every done in 0..i {
      if marks[done] == :popped {
        bubble_of[puzzle.walls[done].a] == bubble_of[puzzle.walls[done].b]
      }
    }

    invariant every owner: List<Int> {
      if fits(puzzle, marks, owner) { grows_into(bubble_of, owner) }
    }

    if marks[i] == :popped {
      bubble_of = merged(puzzle, bubble_of, bubble_of[wall.a], bubble_of[wall.b])
    }
  }

  for i, wall in puzzle.walls {
    if marks[i] == :kept and bubble_of[wall.a] == bubble_of[wall.b] {
      fail Refusal.kept_wall_inside
    }
  }

  Board { puzzle: copy puzzle, marks, bubble_of }
}

// Makes two bubbles one, under the name of the one that has a number.
fn merged(puzzle: Puzzle, bubble_of: [Int], first: Int, second: Int) -> List<Int> {
  if first != second and puzzle.is_numbered(first) and puzzle.is_numbered(second) {
    fail Refusal.two_numbers
  }

  (stays, goes) = if puzzle.is_numbered(first) { (first, second) } else { (second, first) }
  bubble_of.map(bubble => if bubble == goes { stays } else { bubble })
}

pub fn Board.with_mark(self, wall: Int, mark: Mark) -> Board {
  require 0 <= wall < @marks.size
  claim if succeeds {
    result.puzzle == @puzzle and result.marks == @marks.with_item_at(wall, mark)
  }

  claim if fails {
    every owner: List<Int> { not fits(@puzzle, @marks.with_item_at(wall, mark), owner) }
  }

  // Nobody is ever stuck with a mark.
  claim if mark == :faint { succeeds }

  var marks = copy @marks
  marks[wall] = mark
  Board.marked(@puzzle, marks)
}

// Whether this cell is in a bubble that has a number.
pub fn Board.is_claimed(self, cell: Int) -> Bool { @puzzle.is_numbered(@bubble_of[cell]) }

pub fn Board.is_inside_a_bubble(self, wall: Int) -> Bool {
  @bubble_of[@puzzle.walls[wall].a] == @bubble_of[@puzzle.walls[wall].b]
}

// The walls that stood between two bubbles on an earlier board, and no longer do.
pub fn Board.walls_lost_since(self, before: Board) -> List<Int> {
  walls = List.filled_by(@marks.size, wall => wall)
  walls.filter(wall => @is_inside_a_bubble(wall) and not before.is_inside_a_bubble(wall))
}
