// The canvas that the foam is played on.
import browser
import ./aim
import ./film { Film }
import ./finale { settling_seconds }
import ./foam_picture
import ./game
import ./highlights
import ./hinting
import ./opening
import ./paint
import ./press
import ./rounding { Rounding, steps_to_settle }
import ./soap { Soap }
import ./spray { Spray }

// The bubbles as the finale is drawing them, so that the network can keep in step.
var drawn_soaps = Map<Int, Soap>()
pub live finale_soaps = if game.is_solved { @drawn_soaps } else { Map<Int, Soap>() }

fn fresh_pen() -> paint.Pen? { paint.fresh_pen(document.element("canvas#foam")) }

fn prefers_stillness() -> Bool { Window.matches_media("(prefers-reduced-motion: reduce)") }

fn draw_game(pen: paint.Pen) {
  foam_picture.draw_board(pen, opening.level, game.shown)
  if aim.wall is some(wall) { highlights.draw_aim(pen, opening.level, wall) }
  if hinting.hint is some(hint) { highlights.draw_hint(pen, opening.level, hint) }
}

pub view FoamView() {
  // This counts the times that the canvas has been resized, or given back blank by the browser.
  var redraws = 0
  var spray = Spray()

  task draw_play {
    run while not game.is_solved
    restart on game.shown, hinting.hint, aim.wall, @redraws

    loop {
      now = await Window.next_frame()
      pen = fresh_pen() else return
      draw_game(pen)
      @spray.advance(game.shown, now)
      if @spray.is_still() or prefers_stillness() { return }
      @spray.draw(pen, opening.level, now)
    }
  }

  task draw_finale {
    run while game.is_solved
    restart on game.shown

    @drawn_soaps.clear()
    var rounding = Rounding(Film(opening.level.foam, game.shown.bubble_of))
    start = await Window.next_frame()
    loop {
      elapsed = (await Window.next_frame() - start) / 1000.0
      seconds = if prefers_stillness() { settling_seconds } else { elapsed }
      rounding.advance_to((seconds / settling_seconds * F64(steps_to_settle)).to_int_clamped())
      finale.draw(fresh_pen() else return, opening.level, rounding.film, seconds)

      // Colors drift slowly, so the network is spared all but ten frames a second.
      @drawn_soaps = finale.soaps_at(opening.level, rounding.film, (seconds * 10.0).round() / 10.0)
      drawn = @redraws
      if prefers_stillness() { await until @redraws != drawn }
    }
  }

  <canvas
    id="foam"
    class.blowing={opening.is_blowing}
    role="img"
    aria-label="The foam"
    on.mount={
      ResizeObserver(_ => @redraws += 1).observe(element)
      element.on_contextrestored(_ => @redraws += 1)
    }
    on.pointerdown={press.begin(event)}
    on.pointermove={press.follow(event)}
    on.pointerup={press.end(event)}
    on.pointercancel={press.end(event, is_canceled: true)}
    on.pointerleave={aim.at_place(none)}
    on.contextmenu={event.prevent_default()}
  ></canvas>
}
