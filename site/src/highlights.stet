// What's drawn over the foam to point something out.
import browser
import math { tau }
import ./hints { Hint }
import ./level { Level }
import ./paint { Pen }
import ./point { Point }

const gold = "#ffe08a"

pub fn draw_aim(pen: Pen, level: Level, wall: Int) {
  (from, to) = level.foam.ends(wall)
  paint.line(pen, from, to)
  paint.stroke(pen, "rgb(200 235 255 / 0.22)", level.grain() * 0.22)
  paint.stroke(pen, "rgb(200 235 255 / 0.22)", level.grain() * 0.13)
}

pub fn draw_hint(pen: Pen, level: Level, hint: Hint) {
  match hint {
    :wrong_wall(wall) => {
      (from, to) = level.foam.ends(wall)
      paint.line(pen, from, to)
      paint.stroke(pen, "{gold}50", level.grain() * 0.22)
      paint.stroke(pen, gold, level.grain() * 0.08)
    }
    :forced(step) => {
      draw_star(pen, level.foam.center(step.cell), level.grain() * 0.24)
      for bubble in step.crowded + step.short {
        paint.circle(pen, level.foam.center(bubble), level.grain() * 0.35)
        paint.stroke(pen, gold, level.grain() * 0.035)
      }
    }
  }
}

fn draw_star(pen: Pen, center: Point, radius: F64) {
  pen.begin_path()
  for i in 0..10 {
    reach = if i % 2 == 0 { radius } else { radius * 0.48 }
    tip = center.plus(Point.at_angle((F64(i) / 10.0 - 0.25) * tau, reach))
    pen.line_to(tip.x, tip.y)
  }

  pen.close_path()
  paint.stroke(pen, "{gold}40", radius * 0.5)
  paint.fill(pen, gold)
}
