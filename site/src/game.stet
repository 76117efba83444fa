// The board that's being played, and its Undo. Every change to that board is made here.
//
// The first board comes from opening.stet and saves.stet, which import this file in turn. So that
// they start first, a view has to import this file before either of them.
import extra/undo { History }
import ./addresses
import ./board { Board }
import ./hinting
import ./neighbors
import ./opening
import ./press
import ./saves
import ./sound

type Change = move(Board) | undo | redo

pub var committed = saved_board()
var history = History<Board>.new()

// The board as it would be if the player let go now.
pub live shown = press.board else @committed

pub live is_solved = not opening.is_blowing and neighbors.is_solved(@committed)
pub live is_untouched = @committed.marks.all(mark => mark == :faint)
pub live can_undo = @history.can_undo()
pub live can_redo = @history.can_redo()

// A solved foam ignores the player, so anything that was left over from play would stay for good.
tested claim if @is_solved {
  press.refusal is none and hinting.hint is none and press.board is none
}

// The board on the screen is the one that a reload would bring back.
tested claim @committed == saved_board()

fn saved_board() -> Board {
  puzzle = opening.level.puzzle
  if opening.stage is :ready(foam, _) { saves.board_for(foam, puzzle) } else { Board(puzzle) }
}

// Takes up the saved board. Undo has to forget the old one, or it could erase another tab's work.
pub fn catch_up() {
  latest = saved_board()
  if latest == @committed { return }
  @committed = latest
  @history.clear()
  leave_old_board()
}

pub fn commit(next: Board) { attempt(:move(next)) }

pub fn start_over() { commit(Board(opening.level.puzzle)) }

// Until the player lets go of the foam, Undo and Redo only drop the press, however often they come.
pub fn undo() {
  if press.is_held { press.drop() } else { attempt(:undo) }
}

pub fn redo() {
  if press.is_held { press.drop() } else { attempt(:redo) }
}

// A tab can miss another's save. A change to the board that it last saw would then erase that work,
// so it catches up instead.
fn attempt(change: Change) {
  seen = copy @committed
  saves.read_again()
  if @committed != seen { return }

  match change {
    :move(next) => {
      sound_pops(next)
      press.drop()
      if next == @committed { return }
      @history.record(@committed)
      @committed = next
    }
    :undo => @history.undo(edit @committed)
    :redo => @history.redo(edit @committed)
  }

  leave_old_board()
  save_board()
  if change is :move(_) and @is_solved { sound.fanfare() }
}

pub fn sound_pops(next: Board) {
  if next.walls_lost_since(@shown).first() is some(wall) { sound.pop(wall) }
}

// A press that began on the old board would bring that back when it ended, and its hint may be
// false.
fn leave_old_board() {
  press.drop()
  hinting.forget()
}

fn save_board() {
  // The keys for Undo and Redo work even with nothing to undo, and that's no move.
  if @committed == saved_board() { return }
  addresses.dismiss_news()
  :ready(foam, recipe) = opening.stage else panic("a foam that's being made has no walls to mark")
  saves.note_move(foam, recipe, @committed)
}
