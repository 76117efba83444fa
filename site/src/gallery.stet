// A dialog with a small picture of every foam, to choose one from.
import browser
import icons { Icon }
import widgets/dialog { Dialog }
import ./catalog { Chapter, FoamNumber, foam_count }
import ./film { Film }
import ./finale
import ./game
import ./level { Level }
import ./paint { Pen, tint }
import ./rounding { Rounding }
import ./solver

pub view Gallery(on.close) {
  <Dialog class="gallery" aria-label="Choose a foam" on.close={on.close()}>
    <header>
      <h2>"Foams"</h2>
      <p>"{game.progress.solved.size} of {foam_count} solved"</p>
      <button class="ghost icon" aria-label="Close" on.click={on.close()}>
        <Icon name={icons.x}/>
      </button>
    </header>
    for chapter in Chapter.all {
      <h3>{chapter.title}</h3>
      <div class="shelf">
        for number in chapter.first..=chapter.last {
          <Thumbnail
            number={number}
            on.choose={
              game.open(:numbered(number))
              on.close()
            }
          />
        }
      </div>
    }
  </Dialog>
}

view Thumbnail(number: FoamNumber, on.choose) {
  live is_solved = game.progress.solved.has(number)

  <button
    class="plain"
    aria-label="Foam {number}{if @is_solved { ", solved" } else { "" }}"
    aria-current={game.open_foam == :numbered(number)}
    autofocus={game.open_foam == :numbered(number)}
    on.click={on.choose()}
  >
    <canvas key={@is_solved} on.mount={await draw(element, number, @is_solved)}></canvas>
    <span>
      "{number}" if @is_solved { <Icon name={icons.check}/> }
    </span>
  </button>
}

fn draw(canvas: HTMLCanvasElement, number: FoamNumber, is_solved: Bool) {
  // The picture of an unsolved foam can't give its answer away, since that's never worked out.
  claim before solver.solve(_) { is_solved }

  // The pictures come one by one, since making them all at once would hold up the page.
  await sleep(20ms * number)
  pen = paint.fresh_pen(canvas) else return
  level = catalog.load(number)
  if is_solved { draw_solved(pen, level) } else { draw_unsolved(pen, level, number) }
}

fn draw_solved(pen: Pen, level: Level) {
  solution = solver.solve(level.puzzle) else panic("every foam has a solution")
  var rounding = Rounding(Film(level.foam, solution))

  // At this size, a few steps look the same as all of them.
  rounding.advance_to(40)
  finale.draw_bubbles(pen, level, rounding.film, finale.settling_seconds)
}

fn draw_unsolved(pen: Pen, level: Level, number: FoamNumber) {
  board = game.progress.board_for(number, level.puzzle)
  film = Film(level.foam, board.bubble_of)
  for skin in film.skins {
    paint.soft_shape(pen, film.outlines(skin), 0.015)
    paint.fill(
      pen,
      tint(0.75, 0.06, 255.0, alpha: if board.is_claimed(skin.bubble) { 0.5 } else { 0.17 }),
    )
  }
}
