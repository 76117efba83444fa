// Draws one bubble, and the number on it.
import browser
import math { tau }
import ./paint { Pen, tint }
import ./point { Point, average }

// `sheen` is how many degrees the hue swings each way across the bubble, in the direction `angle`.
// `fullness` goes from 0 to 1 as a finished bubble becomes rounder and glassier.
pub data Soap {
  hue: F64,
  chroma: F64 = 0.14,
  sheen: F64 = 18.0,
  angle: F64 = 0.9,
  fullness: F64 = 0.0,
}

pub const crowded_soap = Soap { hue: 22.0, chroma: 0.3, sheen: 4.0 }
pub const blank_soap = Soap { hue: 250.0, chroma: 0.01 }

pub fn draw_bubble(pen: Pen, outlines: [List<Point>], soap: Soap, grain: F64) {
  beads = outlines.flat_map(outline => outline)
  colors = sheen(pen, soap, beads)
  trace_rim(pen, outlines, soap, grain)
  pen.save()
  pen.clip()
  paint.fill(pen, "rgb(0 0 0 / {0.36 - 0.06 * soap.fullness})")
  draw_inner_shadow(pen, beads, grain * (0.2 + 0.14 * soap.fullness))

  // A shadow can only be one color, so the film is drawn in black and then dyed.
  pen.global_composite_operation = :source_atop
  pen.fill_style = colors
  pen.fill()
  pen.restore()

  trace_rim(pen, outlines, soap, grain)
  pen.stroke_style = colors
  pen.line_width = grain * 0.018
  pen.stroke()
  draw_glint(pen, outlines, grain)
}

fn trace_rim(pen: Pen, outlines: [List<Point>], soap: Soap, grain: F64) {
  inset = grain * (0.04 - 0.026 * soap.fullness)
  paint.soft_shape(pen, outlines, inset, softness: 0.15 + 0.25 * soap.fullness)
}

// Fills all that's outside the bubble. That's clipped away, and leaves only its shadow inside the
// rim.
fn draw_inner_shadow(pen: Pen, beads: [Point], depth: F64) {
  (center, radius) = circle_round(beads)
  reach = radius + depth
  pen.rect(center.x - reach, center.y - reach, 2.0 * reach, 2.0 * reach)
  pen.shadow_color = "black"

  // A shadow is measured in pixels, whatever the pen's scale.
  pen.shadow_blur = depth * pen.get_transform().a
  pen.fill_style = "black"
  pen.fill(:evenodd)
  pen.shadow_color = "transparent"
}

fn circle_round(beads: [Point]) -> (Point, F64) {
  center = average(beads)
  (center, beads.map(bead => bead.distance_to(center)).max() else 0.0)
}

fn sheen(pen: Pen, soap: Soap, beads: [Point]) -> CanvasGradient {
  (center, radius) = circle_round(beads)
  reach = Point.at_angle(soap.angle, radius)
  (from, to) = (center.minus(reach), center.plus(reach))
  gradient = pen.create_linear_gradient(from.x, from.y, to.x, to.y)
  for stop in 0..=6 {
    share = F64(stop) / 6.0
    hue = soap.hue + soap.sheen * (2.0 * share - 1.0)
    gradient.add_color_stop(share, tint(0.87 - 0.14 * share, soap.chroma, hue))
  }

  gradient
}

// The light comes from the top left, and catches the part of the rim that's nearest to it.
fn draw_glint(pen: Pen, outlines: [List<Point>], grain: F64) {
  lit = outlines.flat_map(outline => outline).min_by(bead => bead.x + 1.3 * bead.y) else return
  glow = pen.create_radial_gradient(lit.x, lit.y, 0, lit.x, lit.y, grain * 0.42)
  glow.add_color_stop(0.3, "rgb(255 255 255 / 0.75)")
  glow.add_color_stop(1, "rgb(255 255 255 / 0)")
  paint.soft_shape(pen, outlines, grain * 0.12, softness: 0.6)
  pen.stroke_style = glow
  pen.line_width = grain * 0.032
  pen.stroke()
}

// A ring of dots goes round the number, with one lit for each neighbor that's settled. Any that are
// too many are red.
pub fn draw_tally(pen: Pen, center: Point, number: Int, settled: Int, grain: F64) {
  dots = max(number, settled)
  for dot in 0..dots {
    place = center.plus(Point.at_angle((F64(dot) / F64(dots) - 0.25) * tau, grain * 0.26))
    paint.circle(pen, place, grain * if dot < number { 0.031 } else { 0.048 })
    if dot >= settled {
      paint.stroke(pen, "rgb(255 255 255 / 0.7)", grain * 0.012)
    } else {
      paint.fill(pen, if dot < number { "white" } else { "#ff6b6b" })
    }
  }
}

pub fn draw_number(pen: Pen, center: Point, number: Int, grain: F64) {
  paint.write(pen, "{number}", center, grain * 0.31, "white")
}
