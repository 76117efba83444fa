// The board that's being played, and every way to change it.
import extra/undo { History }
import ./aim
import ./board { Board, Refusal }
import ./gesture { Gesture }
import ./hinting
import ./links
import ./moves { Tool }
import ./neighbors
import ./opening
import ./point { Point }
import ./saves
import ./sound

pub var tool = Tool.pop

// Why the last thing that the player tried wasn't allowed.
pub var refusal: Refusal? = none

// The finger or the mouse that's down on the foam. It stays down even if its press is dropped.
pub var pointer: Int? = none

pub var committed = saved_board()

var press: Gesture? = none
var history = History<Board>.new()

// The board as it would be if the player let go now.
pub live shown = @press?.board else @committed

pub live is_solved = not opening.is_blowing and neighbors.is_solved(@committed)
pub live is_untouched = @committed.marks.all(mark => mark == :faint)
pub live can_undo = @history.can_undo()
pub live can_redo = @history.can_redo()

// A solved foam ignores the player, so anything that was left over from play would stay for good.
tested claim if @is_solved { @refusal is none and hinting.hint is none and @press is none }

// The board on the screen is the one that a reload would bring back.
tested claim @committed == saved_board()

fn saved_board() -> Board {
  puzzle = opening.level.puzzle
  if opening.stage is :ready(foam, _) { saves.board_for(foam, puzzle) } else { Board(puzzle) }
}

// Takes up the saved board. Undo has to forget the old one, or it could erase another tab's work.
pub fn catch_up() {
  latest = saved_board()
  if latest == @committed { return }
  @committed = latest
  @history.clear()
  leave_old_board()
}

// A tab can miss another's save. A change to the board that it last saw would then erase that work.
fn was_behind() -> Bool {
  seen = copy @committed
  saves.read_again()
  @committed != seen
}

pub fn choose_tool(chosen: Tool) { @tool = chosen }

pub fn mark_aimed_wall(chosen: Tool) {
  wall = aim.wall else return
  press_at(opening.level.foam.middle(wall), chosen)
  lift()
}

pub fn set_pointer(id: Int?) { @pointer = id }

pub fn press_at(place: Point, chosen: Tool) {
  if @is_solved { return }
  @press = Gesture(opening.level.foam, @committed, chosen, place)
}

pub fn drag_to(place: Point, pixel: F64) {
  var moved = @press else return
  moved.move_to(opening.level.foam, place, pixel)
  sound_pops(moved.board)
  @refusal = moved.refusal
  if moved.board != @committed or moved.refusal is not none { links.dismiss_news() }
  @press = moved
}

pub fn lift() {
  var ended = copy @press else return
  ended.lift(opening.level.foam)
  commit(ended.board)
  if not @is_solved { @refusal = ended.refusal }
  if ended.refusal is not none { links.dismiss_news() }
}

pub fn cancel_press() {
  @press = none
  @refusal = none
}

// Until the player lets go of the foam, Undo and Redo only drop the press, however often they come.
fn dropped_press() -> Bool {
  if @pointer is none { return false }
  cancel_press()
  true
}

pub fn undo() {
  if dropped_press() or was_behind() { return }
  @history.undo(edit @committed)
  after_change()
}

pub fn redo() {
  if dropped_press() or was_behind() { return }
  @history.redo(edit @committed)
  after_change()
}

pub fn start_over() { commit(Board(opening.level.puzzle)) }

fn sound_pops(next: Board) {
  if next.walls_lost_since(@shown).first() is some(wall) { sound.pop(wall) }
}

pub fn commit(next: Board) {
  if was_behind() { return }
  sound_pops(next)
  cancel_press()
  if next == @committed { return }
  @history.record(@committed)
  @committed = next
  after_change()
  if @is_solved { sound.fanfare() }
}

// A press that began on the old board would bring that back when it ended, and its hint may be
// false.
fn leave_old_board() {
  cancel_press()
  hinting.forget()
}

fn after_change() {
  leave_old_board()

  // The keys for Undo and Redo work even with nothing to undo, and that's no move.
  if @committed == saved_board() { return }
  links.dismiss_news()
  :ready(foam, recipe) = opening.stage else panic("a foam that's being made has no walls to mark")
  saves.note_move(foam, recipe, @committed)
}
