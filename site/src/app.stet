import browser
import ./board { Board }
import ./catalog
import ./foam_picture
import ./paint

fn draw(canvas: HTMLCanvasElement) {
  pen = paint.fresh_pen(canvas) else return
  level = catalog.load(21)
  foam_picture.draw_board(pen, level.foam, Board(level.puzzle))
}

view Page() {
  <main class="game">
    <h1>"Counting Bubble Neighbors"</h1>
    <canvas id="foam" role="img" aria-label="Foam" on.mount={draw(element)}></canvas>
  </main>
}
