// A press on the foam: whether it counts, which tool it has, and what it does until it's let go.
// gesture.stet works out the marks that it makes.
import browser
import ./addresses
import ./aim
import ./board { Board, Refusal }
import ./game
import ./gesture { Gesture }
import ./moves { Tool }
import ./opening
import ./paint
import ./point { Point }

const main_button = 0
const other_button = 2

// A press that's this soon after the click that closed the gallery, and this near it, is stray.
const stray_ms = 500.0
const stray_pixels = 30.0

pub var tool = Tool.pop

// Why the last thing that the player tried wasn't allowed.
pub var refusal: Refusal? = none

// The ids of the fingers that are on the foam, whether or not they began a press.
var fingers = Set<Int>()

// The finger or the mouse that began the press. It holds the foam even if its press is dropped.
var holder: Int? = none
pub live is_held = @holder is not none

// What the press has done so far. This is none once it has been dropped.
var gesture: Gesture? = none
pub live board: Board? = @gesture?.board

// Where and when a pointer was last let go in the page, unless a key has been pressed since.
var latest_release: PointerEvent? = none
var closing_release: PointerEvent? = none
var was_press_stray = false

// Whether a pointer that has just gone down on the foam begins a press.
fn counts(event: PointerEvent) -> Bool {
  is_another_down = not @fingers.is_empty() or (@holder is some(id) and id != event.id)
  has_tool = event.button == main_button or event.button == other_button
  has_tool and not is_another_down and not is_stray(event)
}

fn tool_for(event: PointerEvent) -> Tool {
  if event.button == other_button or event.shift { @tool.other() } else { @tool }
}

pub fn choose_tool(chosen: Tool) { @tool = chosen }

pub fn begin(event: PointerEvent) {
  if counts(event) {
    @holder = event.id
    aim.at_place(none)
    start_at(place_of(event), tool_for(event))
  }

  if event.touch { @fingers.add(event.id) }
  drop_if_pinching(@fingers.size)
}

pub fn follow(event: PointerEvent) {
  if not @is_held and @fingers.is_empty() { aim.at_place(place_of(event)) }
  if @holder == event.id { drag_to(place_of(event), pixel_of(event)) }
}

pub fn end(event: PointerEvent, is_canceled: Bool = false) {
  _ = @fingers.swap_remove(event.id)
  if @holder != event.id { return }
  @holder = none
  if is_canceled { drop() } else { lift() }
}

// A key marks a wall by tapping its middle.
pub fn tap_aimed_wall(chosen: Tool) {
  wall = aim.wall else return
  start_at(opening.level.foam.middle(wall), chosen)
  lift()
}

pub fn drop() {
  @gesture = none
  @refusal = none
}

fn start_at(place: Point, chosen: Tool) {
  if game.is_solved { return }
  @gesture = Gesture(opening.level.foam, game.committed, chosen, place)
}

fn drag_to(place: Point, pixel: F64) {
  var moved = @gesture else return
  moved.move_to(opening.level.foam, place, pixel)
  game.sound_pops(moved.board)
  @refusal = moved.refusal
  if moved.board != game.committed or moved.refusal is not none { addresses.dismiss_news() }
  @gesture = moved
}

fn lift() {
  var ended = copy @gesture else return
  ended.lift(opening.level.foam)
  game.commit(ended.board)
  if not game.is_solved { @refusal = ended.refusal }
  if ended.refusal is not none { addresses.dismiss_news() }
}

fn pixel_of(event: PointerEvent) -> F64 { 2.0 * paint.half_view / event.width }

fn place_of(event: PointerEvent) -> Point {
  Point { x: event.x / event.width - 0.5, y: event.y / event.height - 0.5 }.times(
    2.0 * paint.half_view
  )
}

// The page's <main>. Pinches and double clicks reach beyond the foam, so all of it is watched.
pub view WatchedMain(children: view(), ...main) {
  <main
    on.mount={watch_document()}
    on.pointerdown={@was_press_stray = is_stray(event)}
    on.pointerup={@latest_release = event}
    ...
  >
    children()
  </main>
}

fn watch_document() {
  // A pinch's second finger may miss the foam. If the first is already dragging by then, the
  // browser zooms without canceling it.
  document.on_touchmove(event => drop_if_pinching(event.touches.size), passive: true)

  // These hear each event before any button does, even in a dialog.
  document.on_keydown(_ => @latest_release = none, capture: true)
  document.on_mousedown(event => swallow_if_stray(event), capture: true)
  document.on_click(event => swallow_if_stray(event), capture: true)
}

// It's a pinch when there are several fingers, and at least one is on the foam.
fn drop_if_pinching(finger_count: Int) {
  if finger_count > 1 and not @fingers.is_empty() { drop() }
}

// A double click's first half closes the gallery, and its second would land on what was under it.
pub fn note_gallery_closed() { @closing_release = @latest_release }

// This goes by the events' own times, since the page may be busy opening a foam.
fn is_stray(event: PointerEvent) -> Bool {
  closing = @closing_release else return false
  offset = Point { x: event.client_x - closing.client_x, y: event.client_y - closing.client_y }
  event.time_stamp - closing.time_stamp <= stray_ms and offset.length() <= stray_pixels
}

// This keeps a stray press from the buttons. A click that a key makes has a `detail` of 0.
fn swallow_if_stray(event: MouseEvent) {
  if not @was_press_stray or event.detail == 0 { return }
  event.prevent_default()
  event.stop_propagation()
}
