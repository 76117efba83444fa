// The foam that's being played, and every way to change it.
import router
import storage
import worker
import extra/undo { History }
import ./blower
import ./board { Board, Refusal }
import ./catalog { FoamNumber }
import ./destination { Destination }
import ./dice { Dice }
import ./foam_id { FoamId }
import ./fresh { FoamSize, Name, last_number }
import ./fresh_progress { FreshProgress }
import ./gesture { Gesture }
import ./hints { Hint }
import ./level { Level, Recipe }
import ./links
import ./moves { Tool }
import ./neighbors
import ./point { Point }
import ./progress { Progress }
import ./puzzle { Puzzle }
import ./sound

live saved = storage.slot("progress", Progress {}, on.outside_change: catch_up())
live saved_fresh = storage.slot("fresh-progress", FreshProgress {}, on.outside_change: catch_up())
pub live progress = @saved.value
pub live fresh_progress = @saved_fresh.value

// The foam last used is the fresh one that `last_fresh` names, if it isn't empty.
live last_opened = storage.slot("last-opened", 1)
live last_fresh = storage.slot("last-fresh", "")

live single_digits = storage.slot("single-digits", false)
pub live wants_single_digits = @single_digits.value

// What the worker is asked for: the foam of one name, or a search from that name on.
type Order = make(Name) | search(start: Name)
type Stage = ready(FoamId, Recipe) | blowing(Order)

var stage = stage_for(links.asked_for() else :foam(last_used()))
pub live is_blowing = @stage is :blowing(_)
pub live level = if @stage is :ready(_, recipe) { Level(recipe) } else { Level.empty() }

// This is none until the foam can be played.
pub live ready_foam: FoamId? = if @stage is :ready(foam, _) { foam } else { none }

// What the heading and the address name, even while the foam is being made.
pub live destination: Destination = match @stage {
  :ready(foam, _) => :foam(foam)
  :blowing(:make(name)) => :foam(:fresh(name))
  :blowing(:search(start)) => :search(start)
}

// The code that makes foams is fetched when it's first needed, and that can fail.
pub var is_stalled = false

// A button's foam counts as used once it's ready, and its search skips the foams that have a move.
// An address does neither, since it has to lead to the same foam again after a move in that foam.
table Opener | counts_as_used: Bool | skips_played: Bool {
  address    | false                | false
  button     | true                 | true
}

var opener = Opener.address

pub var tool = Tool.pop

// Why the last thing that the player tried wasn't allowed.
pub var refusal: Refusal? = none
pub var hint: Hint? = none

// The wall that the mouse is over, or that the arrow keys have come to.
pub var aimed_wall: Int? = none

// The finger or the mouse that's down on the foam. It stays down even if its press is dropped.
pub var pointer: Int? = none

pub var committed = saved_board()

// The cell that the mouse is over, or those on either side of the arrow keys' wall.
var pointed_cells: List<Int> = []
var press: Gesture? = none
var history = History<Board>.new()

// The board as it would be if the player let go now.
pub live shown = @press?.board else @committed

// The numbered bubbles that are pointed at, whose contacts stand out in the network.
pub live spotlit = if @is_solved {
  List<Int>()
} else {
  numbered_bubbles_at(@shown, @pointed_cells)
}

pub live is_solved = not @is_blowing and neighbors.is_solved(@committed)
pub live is_untouched = @committed.marks.all(mark => mark == :faint)
pub live can_undo = @history.can_undo()
pub live can_redo = @history.can_redo()

// A solved foam ignores the player, so anything that was left over from play would stay for good.
tested claim if @is_solved { @refusal is none and @hint is none and @press is none }

// The board on the screen is the one that a reload would bring back.
tested claim @committed == saved_board()

fn last_used() -> FoamId {
  if Name.from_slug(@last_fresh.value) is some(name) { return :fresh(name) }
  :numbered(FoamNumber.of(@last_opened.value) else 1)
}

fn note_as_used(foam: FoamId) {
  match foam {
    :numbered(number) => {
      @last_opened.set(number)
      @last_fresh.set("")
    }
    :fresh(name) => @last_fresh.set(name.slug())
  }
}

pub fn known_recipe(foam: FoamId) -> Recipe? {
  match foam {
    :numbered(number) => catalog.recipe_for(number)
    :fresh(name) => @fresh_progress.recipe_for(name)
  }
}

pub fn board_for(foam: FoamId, puzzle: Puzzle) -> Board {
  match foam {
    :numbered(number) => @progress.board_for(number, puzzle)
    :fresh(name) => @fresh_progress.board_for(name, puzzle)
  }
}

fn saved_board() -> Board {
  if @ready_foam is some(foam) { board_for(foam, @level.puzzle) } else { Board(@level.puzzle) }
}

pub fn has_solved(foam: FoamId) -> Bool {
  match foam {
    :numbered(number) => @progress.solved.has(number)
    :fresh(name) => @fresh_progress.is_solved(name)
  }
}

fn stage_for(wanted: Destination) -> Stage {
  match wanted {
    :foam(:numbered(number)) => :ready(:numbered(number), catalog.recipe_for(number))
    :foam(:fresh(name)) => if @fresh_progress.recipe_for(name) is some(recipe) {
      :ready(:fresh(name), recipe)
    } else {
      :blowing(:make(name))
    }
    :search(start) => :blowing(:search(start))
  }
}

pub fn open(chosen: Destination) {
  @opener = :button
  links.dismiss_news()
  point_at(none)
  router.replace(chosen.address())
  enter(stage_for(chosen))
}

fn enter(next: Stage) {
  @stage = next
  if @opener.counts_as_used and next is :ready(foam, _) { note_as_used(foam) }
  catch_up()
}

pub fn want_single_digits(is_wanted: Bool) { @single_digits.set(is_wanted) }

pub fn open_fresh(size: FoamSize) {
  @saved_fresh.read_again()
  name = @fresh_progress.unplayed_from(size, Dice.roll(last_number))
    else panic("a browser has no room to save every foam of a size")
  open(if @wants_single_digits { :search(name) } else { :foam(:fresh(name)) })
}

// Opening another foam stops this task and its worker, so an abandoned foam never arrives.
task blow {
  restart on @stage

  :blowing(order) = copy @stage else return
  @is_stalled = false
  loop {
    if await make_in_worker(order) is some((name, recipe)) {
      if order is :search(_) { router.replace(FoamId.fresh(name).address()) }
      enter(:ready(:fresh(name), recipe))
      return
    }

    @is_stalled = true
    await sleep(3s)
  }
}

fn make_in_worker(order: Order) -> (Name, Recipe)? {
  match order {
    :make(name) => await worker.run(() => (name, blower.make(name)))
    :search(start) => {
      avoided: List<Name> = if @opener.skips_played { @fresh_progress.played.keys() } else { [] }
      await worker.run(() => blower.make_single_digit(start, avoided))
    }
  }
}

// Takes up the saved board. Undo has to forget the old one, or it could erase another tab's work.
fn catch_up() {
  latest = saved_board()
  if latest == @committed { return }
  @committed = latest
  @history.clear()
  leave_old_board()
}

// A tab can miss another's save. A change to the board that it last saw would then erase that work.
fn was_behind() -> Bool {
  seen = copy @committed
  @saved.read_again()
  @saved_fresh.read_again()
  @committed != seen
}

pub fn choose_tool(chosen: Tool) { @tool = chosen }

fn numbered_bubbles_at(board: Board, cells: [Int]) -> List<Int> {
  cells.filter(cell => board.is_claimed(cell)).map(cell => board.bubble_of[cell])
}

pub fn point_at(place: Point?) {
  @aimed_wall = none
  @pointed_cells = []

  // A finished foam has moved, so its cells are no longer where they were.
  if place is some(spot) and not @is_solved {
    @aimed_wall = @level.foam.wall_near(spot)
    if @level.foam.cell_at(spot) is some(cell) { @pointed_cells = [cell] }
  }
}

pub fn aim_at(wall: Int?) {
  @aimed_wall = wall
  @pointed_cells = []
  if wall is some(i) {
    @pointed_cells = [@level.puzzle.walls[i].a, @level.puzzle.walls[i].b]
  }
}

pub fn mark_aimed_wall(chosen: Tool) {
  wall = @aimed_wall else return
  press_at(@level.foam.middle(wall), chosen)
  lift()
}

pub fn set_pointer(id: Int?) { @pointer = id }

pub fn press_at(place: Point, chosen: Tool) {
  if @is_solved { return }
  @press = Gesture(@level.foam, @committed, chosen, place)
}

pub fn drag_to(place: Point, pixel: F64) {
  var moved = @press else return
  moved.move_to(@level.foam, place, pixel)
  sound_pops(moved.board)
  @refusal = moved.refusal
  if moved.board != @committed or moved.refusal is not none { links.dismiss_news() }
  @press = moved
}

pub fn lift() {
  var ended = copy @press else return
  ended.lift(@level.foam)
  commit(ended.board)
  if not @is_solved { @refusal = ended.refusal }
  if ended.refusal is not none { links.dismiss_news() }
}

pub fn cancel_press() {
  @press = none
  @refusal = none
}

// Until the player lets go of the foam, Undo and Redo only drop the press, however often they come.
fn dropped_press() -> Bool {
  if @pointer is none { return false }
  cancel_press()
  true
}

pub fn undo() {
  if dropped_press() or was_behind() { return }
  @history.undo(edit @committed)
  after_change()
}

pub fn redo() {
  if dropped_press() or was_behind() { return }
  @history.redo(edit @committed)
  after_change()
}

pub fn start_over() { commit(Board(@level.puzzle)) }

// Asking once gives a hint, and asking again makes its move.
pub fn ask_for_hint() {
  if @is_solved or @is_blowing { return }
  links.dismiss_news()
  cancel_press()
  if @hint is some(given) {
    commit(hints.follow(@committed, given) catch _ { panic("a hint keeps the rules") })
  } else {
    @hint = hints.hint_for(@committed)
  }
}

fn sound_pops(next: Board) {
  if next.walls_lost_since(@shown).first() is some(wall) { sound.pop(wall) }
}

fn commit(next: Board) {
  if was_behind() { return }
  sound_pops(next)
  cancel_press()
  if next == @committed { return }
  @history.record(@committed)
  @committed = next
  after_change()
  if @is_solved { sound.fanfare() }
}

// A press that began on the old board would bring that back when it ended, and its hint may be
// false.
fn leave_old_board() {
  cancel_press()
  @hint = none
}

fn after_change() {
  leave_old_board()

  // The keys for Undo and Redo work even with nothing to undo, and that's no move.
  if @committed == saved_board() { return }
  links.dismiss_news()
  board = @committed
  :ready(foam, recipe) = copy @stage else panic("a foam that's being made has no walls to mark")
  match foam {
    :numbered(number) => @saved.change(it => it.note(number, board))
    :fresh(name) => @saved_fresh.change(it => it.note(name, recipe, board))
  }

  note_as_used(foam)
}
