// Puzzles on a square grid, which are easy to work out by hand.
import random
import ./board { Board, Mark }
import ./moves { Tool }
import ./puzzle { Puzzle, Wall }
import ./solver

// Reads rows such as "1./.1", where a dot is a blank cell. Cells are counted across and then down.
pub fn grid(picture: Str) -> Puzzle {
  width = picture.find('/') else picture.size
  numbers = picture.replace("/", "").bytes.map(byte => byte.to_digit(10).map(digit => Int(digit)))
  var walls = List<Wall>()
  for cell in 0..numbers.size {
    if (cell + 1) % width != 0 { walls.push(Wall { a: cell, b: cell + 1 }) }
    if cell + width < numbers.size { walls.push(Wall { a: cell, b: cell + width }) }
  }

  Puzzle { numbers, walls }
}

pub fn wall_between(puzzle: Puzzle, a: Int, b: Int) -> Int {
  puzzle.walls.find_where(wall => wall.across_from(a) == b) else panic("those cells share no wall")
}

// A grid on which the walls between these pairs of cells have been marked.
pub fn played(picture: Str, popped: [(Int, Int)] = [], kept: [(Int, Int)] = []) -> Board {
  puzzle = grid(picture)
  var marks = List.filled(puzzle.walls.size, Mark.faint)
  for (a, b) in popped { marks[wall_between(puzzle, a, b)] = :popped }
  for (a, b) in kept { marks[wall_between(puzzle, a, b)] = :kept }
  Board.marked(puzzle, marks)
}

// A puzzle with every wall inside its solution's bubbles popped.
pub fn solved(puzzle: Puzzle) -> Board {
  owner = solver.solve(puzzle) else panic("that puzzle has no solution")
  Board.marked(puzzle, puzzle.walls.map(wall => if owner[wall.a] == owner[wall.b] {
    Mark.popped
  } else {
    Mark.faint
  }))
}

// A puzzle on which walls have been tapped at random, with either tool.
pub fn scribbled(puzzle: Puzzle, taps: Int, seed: Int) -> Board {
  var board = Board(puzzle)
  var rng = random.new(seed)
  for _ in 0..taps {
    tool = if rng.chance(0.5) { Tool.pop } else { Tool.keep }
    board = moves.toggle(board, rng.below(board.marks.size), tool) catch _ { continue }
  }

  board
}
