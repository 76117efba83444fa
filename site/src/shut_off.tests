import ./catalog { load }
import ./grids { grid, played, scribbled, solved }
import ./board { Mark }
import ./samples { level_at, level_count }

expect cells(played("1..")) == []
expect cells(played("1..", kept: [(1, 2)])) == [2]
expect cells(played("1..", popped: [(1, 2)], kept: [(0, 1)])) == [1, 2]
expect cells(played("1..1", kept: [(0, 1)])) == []

// Cell 1 has a faint way round to the 1, but a kept wall would then be inside that bubble.
expect cells(played("1./..", kept: [(0, 1)])) == [1]
expect cells(played("1./.1", kept: [(0, 1)])) == []

// Cell 2 is walled off from the 1's bubble, and the 2 is behind that.
expect cells(played("2../1..", popped: [(3, 4), (1, 4), (4, 5)], kept: [(1, 2)])) == [2]

// A slow model, which pops faint walls to grow the numbered bubbles in every way that's allowed.
fn never_claimed(board: Board) -> List<Int> {
  var left = board.puzzle.cells()
  for home in board.puzzle.numbered_cells() {
    var waiting: List<Board> = [board], seen = Set<List<Int>>()
    while waiting.pop() is some(stage) {
      left.retain(cell => not stage.is_claimed(cell))
      for i, wall in stage.puzzle.walls {
        if stage.marks[i] != :faint { continue }
        if stage.bubble_of[wall.a] != home and stage.bubble_of[wall.b] != home { continue }
        next = stage.with_mark(i, :popped) catch _ { continue }
        if not seen.has(next.bubble_of) { waiting.push(next) }
        seen.add(next.bubble_of)
      }
    }
  }

  left
}

test "a cell is shut off just when no amount of popping gives it a number" {
  set_time_limit(120s)
  puzzle = each(grid("1../.../..."), grid("1.../...2"), load(3).puzzle, load(5).puzzle)
  var stuck = 0
  for seed in 0..60 {
    board = scribbled(puzzle, puzzle.walls.size * (1 + seed % 3) / 2, seed)
    expect cells(board) == never_claimed(board)
    if not cells(board).is_empty() { stuck += 1 }
  }

  expect 5 < stuck < 55
}

test "keeping every real wall shuts nothing off, and keeping the numbers' walls shuts off the rest" {
  set_time_limit(120s)
  answer = solved(level_at(each(1..=level_count)).puzzle)
  puzzle = answer.puzzle
  real = answer.marks.map(mark => if mark == :faint { Mark.kept } else { Mark.faint })
  expect cells(Board.marked(puzzle, real)) == []
  fenced = puzzle.walls.map(wall => if puzzle.is_numbered(wall.a) or puzzle.is_numbered(wall.b) {
    Mark.kept
  } else {
    Mark.faint
  })

  expect cells(Board.marked(puzzle, fenced))
    == puzzle.cells().filter(cell => not puzzle.is_numbered(cell))
}
