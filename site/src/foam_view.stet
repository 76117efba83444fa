// The canvas that the foam is played on.
import browser
import ./foam_picture
import ./game
import ./paint
import ./point { Point }

const main_button = 0
const other_button = 2

fn place_of(event: PointerEvent) -> Point {
  Point { x: event.x / event.width - 0.5, y: event.y / event.height - 0.5 }.times(
    2.0 * paint.half_view
  )
}

pub view FoamView() {
  var width = 0

  // Only the pointer that began a press can go on with it, so a stray finger does nothing.
  var pointer: Int? = none

  task draw {
    restart on game.shown, @width

    await next_draw()
    pen = paint.fresh_pen(document.element("canvas#foam")) else return
    foam_picture.draw_board(pen, game.level, game.shown)
  }

  fn begin(event: PointerEvent) {
    if @pointer is some(id) and id != event.id { return }
    if event.button != main_button and event.button != other_button { return }
    @pointer = event.id
    game.press_at(place_of(event), event.button == other_button or event.shift)
  }

  fn follow(event: PointerEvent) {
    if @pointer == event.id { game.drag_to(place_of(event)) }
  }

  fn end(event: PointerEvent, is_canceled: Bool = false) {
    if @pointer != event.id { return }
    @pointer = none
    if is_canceled { game.cancel_press() } else { game.lift() }
  }

  <canvas
    id="foam"
    role="img"
    aria-label="The foam"
    on.mount={ResizeObserver(_ => @width = element.client_width).observe(element)}
    on.pointerdown={begin(event)}
    on.pointermove={follow(event)}
    on.pointerup={end(event)}
    on.pointercancel={end(event, is_canceled: true)}
    on.contextmenu={event.prevent_default()}
  ></canvas>
}
