// The canvas that the foam is played on.
import browser
import ./aim
import ./double_click
import ./film { Film }
import ./finale { settling_seconds }
import ./foam_picture
import ./game
import ./highlights
import ./hinting
import ./opening
import ./paint
import ./point { Point }
import ./rounding { Rounding, steps_to_settle }
import ./soap { Soap }
import ./spray { Spray }

const main_button = 0
const other_button = 2

// The bubbles as the finale is drawing them, so that the network can keep in step.
var drawn_soaps = Map<Int, Soap>()
pub live finale_soaps = if game.is_solved { @drawn_soaps } else { Map<Int, Soap>() }

fn fresh_pen() -> paint.Pen? { paint.fresh_pen(document.element("canvas#foam")) }

fn prefers_stillness() -> Bool { Window.matches_media("(prefers-reduced-motion: reduce)") }

fn pixel_of(event: PointerEvent) -> F64 { 2.0 * paint.half_view / event.width }

fn place_of(event: PointerEvent) -> Point {
  Point { x: event.x / event.width - 0.5, y: event.y / event.height - 0.5 }.times(
    2.0 * paint.half_view
  )
}

fn draw_game(pen: paint.Pen) {
  foam_picture.draw_board(pen, opening.level, game.shown)
  if aim.wall is some(wall) { highlights.draw_aim(pen, opening.level, wall) }
  if hinting.hint is some(hint) { highlights.draw_hint(pen, opening.level, hint) }
}

pub view FoamView() {
  // This counts the times that the canvas has been resized, or given back blank by the browser.
  var redraws = 0
  var spray = Spray()

  // The ids of the fingers that are on the foam.
  var fingers = Set<Int>()

  task draw_play {
    run while not game.is_solved
    restart on game.shown, hinting.hint, aim.wall, @redraws

    loop {
      now = await Window.next_frame()
      pen = fresh_pen() else return
      draw_game(pen)
      @spray.advance(game.shown, now)
      if @spray.is_still() or prefers_stillness() { return }
      @spray.draw(pen, opening.level, now)
    }
  }

  task draw_finale {
    run while game.is_solved
    restart on game.shown

    @drawn_soaps.clear()
    var rounding = Rounding(Film(opening.level.foam, game.shown.bubble_of))
    start = await Window.next_frame()
    loop {
      elapsed = (await Window.next_frame() - start) / 1000.0
      seconds = if prefers_stillness() { settling_seconds } else { elapsed }
      rounding.advance_to((seconds / settling_seconds * F64(steps_to_settle)).to_int_clamped())
      finale.draw(fresh_pen() else return, opening.level, rounding.film, seconds)

      // Colors drift slowly, so the network is spared all but ten frames a second.
      @drawn_soaps = finale.soaps_at(opening.level, rounding.film, (seconds * 10.0).round() / 10.0)
      drawn = @redraws
      if prefers_stillness() { await until @redraws != drawn }
    }
  }

  // A pinch's second finger may miss the foam. If the first is already dragging by then, the
  // browser zooms without canceling it.
  fn watch_for_pinch() {
    document.on_touchmove(
      event => if event.touches.size > 1 and not @fingers.is_empty() { game.cancel_press() },
      passive: true,
    )
  }

  fn begin(event: PointerEvent) {
    // A second finger drops the press, and no other begins until every finger has lifted.
    is_touched = not @fingers.is_empty()
    if event.touch { @fingers.add(event.id) }
    if @fingers.size > 1 { game.cancel_press() }
    if is_touched or double_click.is_stray(event) { return }

    // Only the pointer that began a press can go on with it.
    if game.pointer is some(id) and id != event.id { return }
    if event.button != main_button and event.button != other_button { return }
    game.set_pointer(event.id)
    wants_other_tool = event.button == other_button or event.shift
    aim.at_place(none)
    game.press_at(place_of(event), if wants_other_tool { game.tool.other() } else { game.tool })
  }

  fn follow(event: PointerEvent) {
    if game.pointer is none and @fingers.is_empty() { aim.at_place(place_of(event)) }
    if game.pointer == event.id { game.drag_to(place_of(event), pixel_of(event)) }
  }

  fn end(event: PointerEvent, is_canceled: Bool = false) {
    _ = @fingers.swap_remove(event.id)
    if game.pointer != event.id { return }
    game.set_pointer(none)
    if is_canceled { game.cancel_press() } else { game.lift() }
  }

  <canvas
    id="foam"
    class.blowing={opening.is_blowing}
    role="img"
    aria-label="The foam"
    on.mount={
      ResizeObserver(_ => @redraws += 1).observe(element)
      element.on_contextrestored(_ => @redraws += 1)
      watch_for_pinch()
    }
    on.pointerdown={begin(event)}
    on.pointermove={follow(event)}
    on.pointerup={end(event)}
    on.pointercancel={end(event, is_canceled: true)}
    on.pointerleave={aim.at_place(none)}
    on.contextmenu={event.prevent_default()}
  ></canvas>
}
