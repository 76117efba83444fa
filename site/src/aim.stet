// What the mouse or the arrow keys are pointing at, between presses.
import ./board { Board }
import ./game
import ./opening
import ./point { Point }

// The wall that the mouse is over, or that the arrow keys have come to.
pub var wall: Int? = none

// The cell that the mouse is over, or those on either side of the arrow keys' wall.
var pointed_cells: List<Int> = []

// The numbered bubbles that are pointed at, whose contacts stand out in the network.
pub live spotlit = if game.is_solved {
  List<Int>()
} else {
  numbered_bubbles_at(game.shown, @pointed_cells)
}

fn numbered_bubbles_at(board: Board, cells: [Int]) -> List<Int> {
  cells.filter(cell => board.is_claimed(cell)).map(cell => board.bubble_of[cell])
}

pub fn at_place(place: Point?) {
  @wall = none
  @pointed_cells = []

  // A finished foam has moved, so its cells are no longer where they were.
  if place is some(spot) and not game.is_solved {
    @wall = opening.level.foam.wall_near(spot)
    if opening.level.foam.cell_at(spot) is some(cell) { @pointed_cells = [cell] }
  }
}

pub fn at_wall(chosen: Int?) {
  @wall = chosen
  @pointed_cells = []
  if chosen is some(i) {
    @pointed_cells = [opening.level.puzzle.walls[i].a, opening.level.puzzle.walls[i].b]
  }
}
