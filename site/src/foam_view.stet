// The canvas that the foam is played on.
import browser
import ./aim
import ./bubble_colors
import ./film { Film }
import ./finale { settling_seconds }
import ./foam_picture
import ./game
import ./highlights
import ./hinting
import ./opening
import ./paint
import ./press
import ./rounding { Rounding, steps_to_settle }
import ./spray { Spray }
import ./surface { surface }

fn prefers_stillness() -> Bool { Window.matches_media("(prefers-reduced-motion: reduce)") }

fn draw_game(pen: paint.Pen) {
  foam_picture.draw_board(pen, opening.level, game.shown)
  if aim.wall is some(wall) { highlights.draw_aim(pen, opening.level, wall) }
  if hinting.hint is some(hint) { highlights.draw_hint(pen, opening.level, hint) }
}

pub view FoamView() {
  live canvas = surface()
  var spray = Spray()

  task draw_play {
    run while not game.is_solved
    restart on game.shown, hinting.hint, aim.wall, @canvas.redraws

    loop {
      now = await Window.next_frame()
      pen = @canvas.wipe() else return
      draw_game(pen)
      @spray.advance(game.shown, now)
      if @spray.is_still() or prefers_stillness() { return }
      @spray.draw(pen, opening.level, now)
    }
  }

  task draw_finale {
    run while game.is_solved
    restart on game.shown

    bubble_colors.start_finale()
    var rounding = Rounding(Film(opening.level.foam, game.shown.bubble_of))
    start = await Window.next_frame()
    loop {
      elapsed = (await Window.next_frame() - start) / 1000.0
      seconds = if prefers_stillness() { settling_seconds } else { elapsed }
      rounding.advance_to((seconds / settling_seconds * F64(steps_to_settle)).to_int_clamped())
      finale.draw(@canvas.wipe() else return, opening.level, rounding.film, seconds)

      // Colors drift slowly, so the network is spared all but ten frames a second.
      rounded = (seconds * 10.0).round() / 10.0
      bubble_colors.note_drawn(finale.soaps_at(opening.level, rounding.film, rounded))
      drawn = @canvas.redraws
      if prefers_stillness() { await until @canvas.redraws != drawn }
    }
  }

  <canvas
    id="foam"
    class.blowing={opening.is_blowing}
    role="img"
    aria-label="The foam"
    on.mount={@canvas.attach(element)}
    on.pointerdown={press.begin(event)}
    on.pointermove={press.follow(event)}
    on.pointerup={press.end(event)}
    on.pointercancel={press.end(event, is_canceled: true)}
    on.pointerleave={aim.at_place(none)}
    on.contextmenu={event.prevent_default()}
  ></canvas>
}
