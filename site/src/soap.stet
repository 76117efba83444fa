// Draws one bubble, and the number on it.
import browser
import math { tau }
import ./paint { Pen, tint }
import ./point { Point, average }

// `sheen` is how many degrees the hue swings on the way round the bubble, starting from `angle`.
pub data Soap { hue: F64, chroma: F64 = 0.13, sheen: F64 = 18.0, angle: F64 = 0.0 }

pub const crowded_soap = Soap { hue: 22.0, chroma: 0.22, sheen: 4.0 }
pub const blank_soap = Soap { hue: 250.0, chroma: 0.01 }

pub fn draw_bubble(pen: Pen, outlines: [List<Point>], soap: Soap, cell_width: F64) {
  center = average(outlines.flat_map(outline => outline))
  paint.soft_shape(pen, outlines, cell_width * 0.03)
  paint.fill(pen, tint(0.6, soap.chroma, soap.hue, alpha: 0.36))
  pen.save()
  pen.clip()

  // Wide, faint strokes build up into a glow along the inside of the rim.
  pen.stroke_style = sheen(pen, soap, center)
  for (width, alpha) in [
    (0.5, 0.04), (0.4, 0.05), (0.31, 0.06), (0.23, 0.07), (0.16, 0.09), (0.1, 0.14), (0.04, 0.9),
  ] {
    pen.global_alpha = alpha
    pen.line_width = cell_width * width
    pen.stroke()
  }

  pen.restore()
  draw_glint(pen, outlines, cell_width)
}

fn sheen(pen: Pen, soap: Soap, center: Point) -> CanvasGradient {
  gradient = pen.create_conic_gradient(soap.angle, center.x, center.y)
  for stop in 0..=12 {
    share = F64(stop) / 12.0
    gradient.add_color_stop(
      share,
      tint(0.8, soap.chroma, soap.hue + soap.sheen * (share * tau).sin()),
    )
  }

  gradient
}

// The light comes from the top left, and catches the part of the rim that's nearest to it.
fn draw_glint(pen: Pen, outlines: [List<Point>], cell_width: F64) {
  lit = outlines.flat_map(outline => outline).min_by(bead => bead.x + 1.3 * bead.y) else return
  glow = pen.create_radial_gradient(lit.x, lit.y, 0, lit.x, lit.y, cell_width * 0.42)
  glow.add_color_stop(0.3, "rgb(255 255 255 / 0.75)")
  glow.add_color_stop(1, "rgb(255 255 255 / 0)")
  paint.soft_shape(pen, outlines, cell_width * 0.11)
  pen.stroke_style = glow
  pen.line_width = cell_width * 0.032
  pen.stroke()
}

// A ring of dots goes round the number, with one lit for each neighbor that's settled. Any that are
// too many are red.
pub fn draw_tally(pen: Pen, center: Point, number: Int, settled: Int, cell_width: F64) {
  dots = max(number, settled)
  for dot in 0..dots {
    place = center.plus(Point.at_angle((F64(dot) / F64(dots) - 0.25) * tau, cell_width * 0.26))
    paint.circle(pen, place, cell_width * if dot < number { 0.031 } else { 0.048 })
    if dot >= settled {
      paint.stroke(pen, "rgb(255 255 255 / 0.7)", cell_width * 0.012)
    } else {
      paint.fill(pen, if dot < number { "white" } else { "#ff6b6b" })
    }
  }
}

pub fn draw_number(pen: Pen, center: Point, number: Int, cell_width: F64) {
  paint.write(pen, "{number}", center, cell_width * 0.31, "white")
}
