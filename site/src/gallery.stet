// A dialog with a small picture of every foam, to choose one from.
import browser
import icons { Icon }
import widgets/dialog { Dialog }
import ./catalog { Chapter, foam_count }
import ./film { Film }
import ./finale
import ./foam_id { FoamId }
import ./fresh { FoamSize }
import ./level { Level }
import ./opening
import ./paint { Pen, tint }
import ./rounding { Rounding }
import ./saves
import ./solver
import ./surface { surface }

pub view Gallery(on.close) {
  <Dialog class="gallery" aria-label="Choose a foam" on.close={on.close()}>
    <header>
      <h2>"Foams"</h2>
      <p>"{saves.progress.solved.size} of {foam_count} solved"</p>
      <button class="ghost icon" aria-label="Close" on.click={on.close()}>
        <Icon name={icons.x}/>
      </button>
    </header>
    <FreshShelf on.choose={on.close()}/>
    for chapter in Chapter.all {
      <h3>{chapter.title}</h3>
      <div class="shelf">
        for number in chapter.first..=chapter.last {
          <Thumbnail foam={:numbered(number)} turn={number} on.choose={on.close()}/>
        }
      </div>
    }
  </Dialog>
}

view FreshShelf(on.choose) {
  <section class="fresh" aria-label="Fresh">
    <header>
      <h3>"Fresh"</h3>
      <p>"{saves.fresh_progress.solved_count()} fresh solved"</p>
    </header>
    <div class="sizes">
      for size in FoamSize.all {
        <button
          on.click={
            opening.open_fresh(size)
            on.choose()
          }
        >
          "Fresh {size.title}"
        </button>
      }
    </div>
    <label>
      <input
        type="checkbox"
        checked={saves.wants_single_digits}
        on.change={saves.want_single_digits(checked)}
      />
      "Single digits only"
    </label>
    <div class="shelf">
      for i, name in saves.fresh_progress.recent key name.slug() {
        <Thumbnail foam={:fresh(name)} turn={i} on.choose={on.choose()}/>
      }
    </div>
  </section>
}

view Thumbnail(foam: FoamId, turn: Int, on.choose) {
  live is_solved = saves.has_solved(foam)
  live is_open = opening.destination == :foam(foam)

  // A picture isn't drawn again for a new size, since there are so many.
  live canvas = surface(follows_size: false)

  task keep_drawn {
    restart on @is_solved, @canvas.redraws

    await next_draw()

    // The pictures come one by one, since making them all at once would hold up the page.
    await sleep(20ms * turn)
    draw(@canvas.wipe() else return, foam, @is_solved)
  }

  (label, caption) = match foam {
    :numbered(number) => ("Foam {number}", "{number}")
    :fresh(name) => (name.title(), name.title())
  }

  <button
    class="plain"
    aria-label="{label}{if @is_solved { ", solved" } else { "" }}"
    aria-current={@is_open}
    autofocus={@is_open}
    on.click={
      opening.open(:foam(foam))
      on.choose()
    }
  >
    <canvas key={@is_solved} on.mount={@canvas.attach(element)}></canvas>
    <span>
      {caption} if @is_solved { <Icon name={icons.check}/> }
    </span>
  </button>
}

fn draw(pen: Pen, foam: FoamId, is_solved: Bool) {
  // The picture of an unsolved foam can't give its answer away, since that's never worked out.
  claim before solver.solve(_) { is_solved }

  level = Level(saves.known_recipe(foam) else return)
  if is_solved { draw_solved(pen, level) } else { draw_unsolved(pen, level, foam) }
}

fn draw_solved(pen: Pen, level: Level) {
  solution = solver.solve(level.puzzle) else panic("every foam has a solution")
  var rounding = Rounding(Film(level.foam, solution))

  // At this size, a few steps look the same as all of them.
  rounding.advance_to(40)
  finale.draw_bubbles(pen, level, rounding.film, finale.settling_seconds)
}

fn draw_unsolved(pen: Pen, level: Level, foam: FoamId) {
  board = saves.board_for(foam, level.puzzle)
  film = Film(level.foam, board.bubble_of)
  for skin in film.skins {
    paint.soft_shape(pen, film.outlines(skin), 0.015)
    paint.fill(
      pen,
      tint(0.75, 0.06, 255.0, alpha: if board.is_claimed(skin.bubble) { 0.5 } else { 0.17 }),
    )
  }
}
