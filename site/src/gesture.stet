// One press of a finger or a mouse button. It works on a board of its own, so it can be abandoned,
// or kept as a single step to undo.
import ./board { Board, Refusal }
import ./foam { Foam }
import ./moves { Tool, spares_kept_walls }
import ./point { Point }

// These are shares of a cell's width.
const tap_slack = 0.2
const sample_gap = 0.05
const wall_margin = 0.08
const keep_reach = 0.16

// A hand shakes no more for a large cell, so a press that goes this far is always a drag.
const tap_pixels = 15.0

pub type Gesture {
  tool: Tool,
  // Where the pointer was last seen. Until a drag begins, that's where it went down.
  place: Point,
  // The cell whose bubble a drag grows.
  source: Int?,
  is_drag: Bool = false,
  pub readonly board: Board,
  // Why the latest thing that it tried wasn't allowed.
  pub readonly refusal: Refusal? = none,
}

pub fn Gesture.new(foam: Foam, board: Board, tool: Tool, place: Point) -> Gesture {
  Gesture { tool, place, source: foam.cell_at(place), board }
}

// `pixel` is the width of one of the screen's pixels, in the foam's units.
pub fn Gesture.move_to(edit self, foam: Foam, place: Point, pixel: F64) {
  // No drag pops a kept wall, wherever it goes.
  claim spares_kept_walls(old @board, @board)
  claim @is_drag or (not old @is_drag and @board == old @board)

  distance = @place.distance_to(place) / foam.cell_width
  if not @is_drag and distance < min(tap_slack, tap_pixels * pixel / foam.cell_width) { return }
  @is_drag = true

  // A quick hand can cross several cells between two events.
  samples = (distance / sample_gap).ceil().to_int_clamped(1, 1000)
  for sample in 0..=samples {
    @drag_over(foam, @place.toward(place, F64(sample) / F64(samples))) catch refusal {
      @refusal = refusal
    }
  }

  @place = place
}

pub fn Gesture.lift(edit self, foam: Foam) {
  // A drag that ends on a kept wall isn't also a tap on it.
  claim if old @is_drag { @board == old @board }

  if not @is_drag {
    @tap(foam) catch refusal { @refusal = refusal }
  }
}

fn Gesture.tap(edit self, foam: Foam) {
  if foam.wall_near(@place) is some(wall) {
    @board = moves.toggle(@board, wall, @tool)
  } else if @tool == :pop and @source is some(cell) {
    @board = moves.release(@board, cell)
  }
}

fn Gesture.drag_over(edit self, foam: Foam, place: Point) {
  claim spares_kept_walls(old @board, @board)

  match @tool {
    :pop => @grow_toward(foam, place)
    :keep => @keep_walls_at(foam, place)
  }
}

fn Gesture.grow_toward(edit self, foam: Foam, place: Point) {
  // Brushing past a corner isn't entering its cell.
  if foam.wall_near(place, within: wall_margin) is not none { return }
  cell = foam.cell_at(place) else return
  source = @source else cell
  @source = source
  @board = moves.grow(@board, source, cell)
  @refusal = none
}

fn Gesture.keep_walls_at(edit self, foam: Foam, place: Point) {
  claim spares_kept_walls(old @board, @board)

  for wall in 0..foam.walls.size {
    is_open = @board.marks[wall] == :faint and not @board.is_inside_a_bubble(wall)
    if is_open and foam.middle(wall).distance_to(place) < keep_reach * foam.cell_width {
      @board = @board.with_mark(wall, :kept)
    }
  }
}
