// What's remembered of the fresh foams. It's saved apart from the 36's progress, so that neither
// can spoil the other, even in a tab that still has an earlier version of the page.
import json { Json }
import ./board { Board, Mark }
import ./fresh { FoamSize, FreshNumber, Name, last_number }
import ./level { Recipe }
import ./neighbors
import ./puzzle { Puzzle }

const shelf_size = 12

// `marks` has a letter for each wall, so that thousands of foams fit in the browser's storage. A
// foam stays solved even if it's started over.
pub data Played { recipe: Recipe, marks: Text, is_solved: Bool }
Played is Json

// `played` has every foam that a move was made in, and `recent` has the shelf's, latest first.
pub data FreshProgress { played: Map<Name, Played> = Map(), recent: List<Name> = [] }
FreshProgress is Json

pub fn FreshProgress.note(edit self, name: Name, recipe: Recipe, board: Board) {
  // No other foam's marks change, and no other is added or counted as solved.
  claim every other, foam in old @played { other == name or @played.get(other) == foam }
  claim every other, _ in @played { other == name or (old @played).has(other) }

  claim @played.get(name) is some(foam)
    and foam.recipe == recipe
    and is_spelling(foam.marks, board.marks)
    and foam.is_solved == ((old @played).get(name)?.is_solved == true or neighbors.is_solved(board))

  // This foam goes to the front of the shelf, and only the oldest can fall off it.
  spec others = (old @recent).filter(other => other != name)
  claim @recent == [name] + others[..min(others.size, 11)]

  was_solved = @is_solved(name)
  is_solved = was_solved or neighbors.is_solved(board)
  @played[name] = Played { recipe, marks: spelled(board.marks), is_solved }
  @recent.retain(other => other != name)
  @recent.insert(0, name)
  @recent.truncate(shelf_size)
}

pub fn FreshProgress.is_solved(self, name: Name) -> Bool { @played.get(name)?.is_solved else false }

pub fn FreshProgress.solved_count(self) -> Int { @played.count((_, foam) => foam.is_solved) }

// A saved recipe spares making the foam again, unless it's plainly not this name's.
pub fn FreshProgress.recipe_for(self, name: Name) -> Recipe? {
  recipe = try @played.get(name)?.recipe
  is_own = recipe.numbers.size == name.size.cells and recipe.seed % (last_number + 1) == name.number
  if is_own { recipe } else { none }
}

// Saved marks that don't suit the puzzle give an unmarked board.
pub fn FreshProgress.board_for(self, name: Name, puzzle: Puzzle) -> Board {
  claim result.puzzle == puzzle
  claim if not @played.has(name) { result.marks.all(mark => mark == :faint) }

  // Whatever board was noted, its marks come back.
  claim every noted: Board {
    if noted.puzzle == puzzle
        and @played.get(name) is some(foam)
        and is_spelling(foam.marks, noted.marks) {
      result.marks == noted.marks
    }
  }

  letters = @played.get(name)?.marks else return Board(puzzle)
  marks = letters.bytes.map(mark_for)
  if marks.size != puzzle.walls.size { return Board(puzzle) }
  Board.marked(puzzle, marks) catch _ { Board(puzzle) }
}

// The first name from `start` on that no move was made in, going round to 1 after the last.
pub fn FreshProgress.unplayed_from(self, size: FoamSize, start: FreshNumber) -> Name? {
  claim if result is some(name) { name.size == size and not @played.has(name) }
  claim if result is none {
    every number in 1..=last_number { @played.has(Name { size, number }) }
  }

  for step in 0..last_number {
    invariant every number in 1..=last_number {
      if start <= number < start + step or number + last_number < start + step {
        @played.has(Name { size, number })
      }
    }

    name = Name { size, number: (start - 1 + step) % last_number + 1 }
    if not @played.has(name) { return name }
  }

  none
}

table letter_for(mark: Mark) -> u8 {
  :popped => 'p'
  :kept   => 'k'
  :faint  => '.'
}

table mark_for(letter: u8) -> Mark {
  'p'  => :popped
  'k'  => :kept
  else => :faint
}

spec fn is_spelling(letters: Str, marks: [Mark]) -> Bool { letters.bytes.map(mark_for) == marks }

fn spelled(marks: [Mark]) -> Text {
  claim is_spelling(result, marks)

  var letters = ""
  for mark in marks { letters.push(letter_for(mark)) }
  letters
}
