// Draws a foam that's being played.
import browser
import ./board { Board }
import ./film { Film, Skin }
import ./level { Level }
import ./neighbors
import ./paint { Pen }
import ./point { Point }
import ./shut_off
import ./soap { Soap }

pub fn draw_board(pen: Pen, level: Level, board: Board) {
  // All that's written on the foam is a cell's own number, in the middle of that cell.
  claim before paint.write(_, text, center, _, _) {
    any cell, number in board.puzzle.numbers {
      number is some(it) and text == "{it}" and identical(center, level.foam.center(cell))
    }
  }

  // And no number is left out.
  claim every cell, number in board.puzzle.numbers {
    if number is some(it) { paint.write(_, "{it}", level.foam.center(cell)) called }
  }

  foam = level.foam
  film = Film(foam, board.bubble_of)

  // A numbered cell names its own bubble, so it has a skin.
  prove every cell, number in board.puzzle.numbers {
    if number is not none {
      board.bubble_of[cell] == cell and film.skins.any(skin => skin.bubble == cell)
    }
  }

  for skin in film.skins { draw_skin(pen, level, film, skin, board) }
  pixel = paint.pixel(pen)
  for cell in shut_off.cells(board) { draw_stripes(pen, level, cell, pixel) }
  for wall in 0..foam.walls.size { draw_wall(pen, level, board, wall, pixel) }
  for skin in film.skins {
    number = board.puzzle.numbers[skin.bubble] else continue
    lit = neighbors.sure_count(board, skin.bubble)
    soap.draw_tally(pen, skin.label, number, lit, level.grain())
    soap.draw_number(pen, skin.label, number, level.grain())
  }
}

pub fn soap_of(level: Level, board: Board, bubble: Int) -> Soap {
  if not board.puzzle.is_numbered(bubble) { return soap.blank_soap }
  if neighbors.is_crowded(board, bubble) { return soap.crowded_soap }
  Soap { hue: level.hues[bubble] }
}

fn draw_skin(pen: Pen, level: Level, film: Film, skin: Skin, board: Board) {
  is_merged = board.bubble_of.count(bubble => bubble == skin.bubble) > 1
  if is_merged or board.is_claimed(skin.bubble) {
    soap.draw_bubble(pen, film.outlines(skin), soap_of(level, board, skin.bubble), level.grain())
  } else {
    paint.soft_shape(pen, film.outlines(skin), level.grain() * 0.03)
    paint.fill(pen, "rgb(170 200 255 / 0.11)")
  }
}

// Stripes mark a cell that's shut off, since red is for crowding and gold is for hints.
fn draw_stripes(pen: Pen, level: Level, cell: Int, pixel: F64) {
  pen.save()
  pen.begin_path()
  for corner in level.foam.polygon(cell) { pen.line_to(corner.x, corner.y) }
  pen.clip()
  along = Point { x: 1.0, y: -1.0 }.times(level.foam.cell_width)
  for stripe in -8..=8 {
    middle = level.foam.center(cell).plus(along.turned().times(F64(stripe) * 0.11))
    paint.line(pen, middle.minus(along), middle.plus(along))
    paint.stroke(pen, "rgb(170 200 255 / 0.55)", max(level.grain() * 0.04, 1.5 * pixel))
  }

  pen.restore()
}

// However small the cells are, a faint wall has to show, and a kept one has to be bolder.
fn draw_wall(pen: Pen, level: Level, board: Board, wall: Int, pixel: F64) {
  (from, to) = level.foam.ends(wall)
  match board.marks[wall] {
    :kept => {
      paint.line(pen, from, to)
      paint.stroke(pen, "white", max(level.grain() * 0.06, 2.0 * pixel))
    }
    // A popped wall leaves a few droplets, which show where to tap to put it back.
    :popped => for share in [0.3, 0.5, 0.7] {
      paint.circle(pen, from.toward(to, share), level.grain() * 0.012)
      paint.fill(pen, "rgb(255 255 255 / 0.35)")
    }
    :faint => if not board.is_inside_a_bubble(wall) {
      paint.line(pen, from, to)
      paint.stroke(pen, "rgb(170 200 255 / 0.42)", max(level.grain() * 0.014, pixel))
    }
  }
}
