// Finds the blank cells that can't join any number unless a mark is taken back.
import ./board { Board }
import ./neighbors { divides, share_a_wall, touching }

// Whether this chain of neighboring bubbles ends at a number, with no kept wall between any two of
// them. It isn't enough to go round a kept wall, since that would end up inside the bubble.
spec fn is_way_out(board: Board, chain: [Int]) -> Bool {
  chain.size > 0
    and board.puzzle.numbers.get(chain[chain.size - 1]) is some(some(_))
    and (every i in 1..chain.size {
      share_a_wall(board.puzzle, board.bubble_of, chain[i - 1], chain[i])
    })
    and every i, bubble in chain {
      every earlier in 0..i { not has_kept_wall(board, chain[earlier], bubble) }
    }
}

spec fn has_kept_wall(board: Board, first: Int, second: Int) -> Bool {
  any i, wall in board.puzzle.walls {
    board.marks[i] == :kept
      and ((board.bubble_of[wall.a] == first and board.bubble_of[wall.b] == second)
        or (board.bubble_of[wall.b] == first and board.bubble_of[wall.a] == second))
  }
}

fn is_kept_from(board: Board, first: Int, second: Int) -> Bool {
  claim result == has_kept_wall(board, first, second)

  for i, wall in board.puzzle.walls {
    if board.marks[i] == :kept and divides(board, wall, first, second) { return true }
  }

  false
}

// Whether this is a way out from `bubble`, which goes on only through those in `allowed`.
spec fn runs_within(board: Board, chain: [Int], bubble: Int, allowed: [Int]) -> Bool {
  is_way_out(board, chain)
    and chain[0] == bubble
    and every i in 1..chain.size { allowed.has(chain[i]) }
}

pub fn cells(board: Board) -> List<Int> {
  // Nobody is told that they're stuck while there's a way out.
  claim every cell in result {
    every chain: List<Int> {
      not (is_way_out(board, chain) and chain[0] == board.bubble_of[cell])
    }
  }

  // Nor is a cell missed.
  claim every cell, bubble in board.bubble_of {
    result.has(cell) or any chain: List<Int> { is_way_out(board, chain) and chain[0] == bubble }
  }

  // No way out goes through a bubble that has none, so each search can leave out those before it.
  everywhere = board.puzzle.cells()
  var stuck = List<Int>()
  for bubble in 0..everywhere.size {
    invariant every name in stuck {
      every chain: List<Int> { not (is_way_out(board, chain) and chain[0] == name) }
    }

    invariant every name in 0..bubble {
      if board.bubble_of.has(name) and not stuck.has(name) {
        any chain: List<Int> { is_way_out(board, chain) and chain[0] == name }
      }
    }

    if not board.bubble_of.has(bubble) { continue }
    hopeful = everywhere.filter(other => not stuck.has(other))
    prove every chain: List<Int> {
      every i in 1..chain.size {
        if is_way_out(board, chain) { hopeful.has(chain[i]) }
      }
    } by {
      if is_way_out(board, chain) {
        the_rest_leads_out(board, chain, i)
        prove chain[i..][0] == chain[i] and not stuck.has(chain[i])
        prove share_a_wall(board.puzzle, board.bubble_of, chain[i - 1], chain[i])
        prove 0 <= chain[i] < everywhere.size and everywhere[chain[i]] == chain[i]
      }
    }

    if way_out(board, bubble, hopeful) is none { stuck.push(bubble) }
  }

  everywhere.filter(cell => stuck.has(board.bubble_of[cell]))
}

fn way_out(board: Board, bubble: Int, allowed: [Int]) -> List<Int>? {
  require 0 <= bubble < board.bubble_of.size
  claim if result is some(chain) { runs_within(board, chain, bubble, allowed) }

  claim every chain: List<Int> {
    if runs_within(board, chain, bubble, allowed) { result is not none }
  }

  if board.puzzle.is_numbered(bubble) { return [bubble] }

  // A chain that came back beside this bubble would have a shortcut, or else a kept wall inside it.
  beside = touching(board, bubble)
  beyond = allowed.filter(other => not beside.has(other))
  exits = beside.filter(next => allowed.has(next) and not is_kept_from(board, bubble, next))
  for i, next in exits {
    invariant every tried in 0..i {
      every chain: List<Int> { not runs_within(board, chain, exits[tried], beyond) }
    }

    rest = way_out(board, next, beyond) else continue
    prove every other in rest { not has_kept_wall(board, bubble, other) }
    return [bubble] + rest
  }

  prove every chain: List<Int> { not runs_within(board, chain, bubble, allowed) } by {
    if runs_within(board, chain, bubble, allowed) {
      // Any way out could have started from the last of its bubbles that's beside this one.
      last = chain.find_last_where(other => beside.has(other)) else 0
      prove runs_within(board, chain[last..], chain[last], beyond)
    }
  }

  none
}

proof fn the_rest_leads_out(board: Board, chain: [Int], from: Int) {
  require is_way_out(board, chain), 0 <= from < chain.size
  claim is_way_out(board, chain[from..])
}
