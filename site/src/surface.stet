// Tells a view when its canvas has to be drawn again, though what it shows hasn't changed.
import browser
import ./paint { Pen }

// The canvas calls `attach` as it's mounted, and the task that draws it restarts on `redraws`.
pub helper surface(follows_size: Bool = true) {
  // This counts the times that the canvas has been resized, or given back blank by the browser, as
  // it is when the graphics restart.
  pub var redraws = 0
  var canvas: HTMLCanvasElement? = none

  pub fn attach(element: HTMLCanvasElement) {
    @canvas = element
    element.on_contextrestored(_ => @redraws += 1)
    if follows_size { ResizeObserver(_ => @redraws += 1).observe(element) }
  }

  pub fn wipe() -> Pen? { paint.wipe(try @canvas) }
}
