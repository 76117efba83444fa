// What the pictures have in common. They're all drawn in the foam's own units, with the origin in
// the middle of a square canvas.
import browser
import math { tau }
import ./point { Point }

// How far it is from the middle of a canvas to its edge.
pub const half_view = 1.04

pub type Pen = CanvasRenderingContext2D

// Wipes a canvas, gives it as many pixels as it has on the screen, and returns a pen for it.
pub fn wipe(canvas: HTMLCanvasElement) -> Pen? {
  size = (F64(canvas.client_width) * window.device_pixel_ratio).round().to_int_clamped(1, 2400)
  if canvas.width != size or canvas.height != size {
    canvas.width = size
    canvas.height = size
  }

  pen = try canvas.get_context("2d")
  half = F64(size) / 2.0
  pen.reset_transform()
  pen.clear_rect(0, 0, size, size)
  pen.set_transform(half / half_view, 0, 0, half / half_view, half, half)
  pen.line_cap = :round
  pen.line_join = :round
  pen
}

// The width of one CSS pixel, in the foam's units.
pub fn pixel(pen: Pen) -> F64 {
  2.0 * half_view / pen.canvas.get_bounding_client_rect().width
}

pub fn tint(lightness: F64, chroma: F64, hue: F64, alpha: F64 = 1.0) -> Text {
  "oklch({lightness} {chroma.to_fixed(3)} {hue.to_fixed(1)} / {alpha.to_fixed(3)})"
}

pub fn stroke(pen: Pen, color: Str, width: F64) {
  pen.stroke_style = color
  pen.line_width = width
  pen.stroke()
}

pub fn fill(pen: Pen, color: Str) {
  pen.fill_style = color
  pen.fill()
}

pub fn line(pen: Pen, from: Point, to: Point) {
  pen.begin_path()
  pen.move_to(from.x, from.y)
  pen.line_to(to.x, to.y)
}

pub fn circle(pen: Pen, center: Point, radius: F64) {
  pen.begin_path()
  pen.arc(center.x, center.y, radius, 0, tau)
}

// Begins a path that runs `inset` inside these outlines, with its corners rounded.
pub fn soft_shape(pen: Pen, outlines: [List<Point>], inset: F64, softness: F64 = 0.15) {
  pen.begin_path()
  for outline in outlines {
    points = moved_inward(smoothed(outline, softness), inset)
    start = points[points.size - 1].toward(points[0], 0.5)
    pen.move_to(start.x, start.y)
    for i, bend in points {
      end = bend.toward(points[(i + 1) % points.size], 0.5)
      pen.quadratic_curve_to(bend.x, bend.y, end.x, end.y)
    }

    pen.close_path()
  }
}

fn either_side(outline: [Point], i: Int) -> (Point, Point) {
  (outline[(i + outline.size - 1) % outline.size], outline[(i + 1) % outline.size])
}

fn smoothed(take outline: List<Point>, softness: F64) -> List<Point> {
  for _ in 0..3 {
    outline = List.filled_by(outline.size, i => {
      (before, after) = either_side(outline, i)
      outline[i].toward(before.toward(after, 0.5), softness)
    })
  }

  outline
}

fn moved_inward(outline: [Point], distance: F64) -> List<Point> {
  List.filled_by(outline.size, i => {
    (before, after) = either_side(outline, i)
    inward = after.minus(before).turned().times(distance / after.distance_to(before))
    outline[i].plus(inward)
  })
}

// Browsers won't draw a font that's a fraction of a pixel high, so this scales a large one down.
pub fn write(pen: Pen, text: Str, center: Point, height: F64, color: Str) {
  pen.save()
  pen.translate(center.x, center.y)
  pen.scale(height / 100.0, height / 100.0)
  pen.font = "600 100px ui-rounded, system-ui, sans-serif"
  pen.text_align = :center
  pen.fill_style = color
  pen.fill_text(text, 0, 36, 115)
  pen.restore()
}
