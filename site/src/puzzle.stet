// A puzzle as the rules see it. It has no coordinates, so cells that only meet at a point have
// nothing between them here, and can't be counted as neighbors.

// The two cells that a wall stands between.
pub data Wall { a: Size, b: Size }

// `numbers` has an entry for each cell, which is none for a blank one.
pub data Puzzle { numbers: List<Int?>, walls: List<Wall> }
  where walls.all(wall => wall.a < numbers.size and wall.b < numbers.size)

pub fn Puzzle.cell_count(self) -> Size { @numbers.size }

pub fn Puzzle.cells(self) -> List<Int> { List.filled_by(@cell_count(), cell => cell) }

pub fn Puzzle.is_numbered(self, cell: Int) -> Bool { @numbers[cell] is not none }

pub fn Puzzle.numbered_cells(self) -> List<Int> { @cells().filter(cell => @is_numbered(cell)) }

// The cell on the far side of this wall, or none if it isn't one of `cell`'s walls.
pub fn Wall.across_from(self, cell: Int) -> Int? {
  if @a == cell { @b } else if @b == cell { @a } else { none }
}
