// Makes the puzzles for catalog.stet and blower.stet. It starts with a number in every cell, and
// tries small changes at random. It keeps only those after which the solver can still finish.
import random { Rng }
import ./foam { Foam }
import ./level { Recipe }
import ./prospects { most_bubbles }
import ./puzzle { Puzzle, Wall }
import ./solver { solve }

const most_walks = 20
const tries_per_walk = 3000

// Looks for a puzzle with no more than `bubbles` numbers. A walk never puts a number back, so it
// can reach a dead end, and after a while another starts from the beginning.
pub fn generate(cells: Size, bubbles: Int, seed: Int) -> Recipe? {
  require cells <= most_bubbles

  walls = Foam(cells, seed).walls
  var rng = random.new(seed)
  for _ in 0..most_walks {
    var owner = List.filled_by(cells, cell => cell)
    for _ in 0..tries_per_walk {
      proposal = puzzle_for(walls, changed(owner, walls, edit rng))
      owner = solve(proposal) else continue
      if proposal.numbered_cells().size <= bubbles { return Recipe.for_puzzle(seed, proposal) }
    }
  }

  none
}

// This draws only by `below` and `float`, which Stet keeps the same from one release to the next.
fn changed(owner: [Int], walls: [Wall], edit rng: Rng) -> List<Int> {
  var result: List<Int> = copy owner
  for _ in 0..=rng.below(3) {
    wall = walls[rng.below(walls.size)]
    (cell, other) = if rng.float() < 0.5 { (wall.a, wall.b) } else { (wall.b, wall.a) }
    if result[cell] == result[other] {
      // The number moves within its bubble.
      result = renamed(result, result[cell], cell)
    } else if result[cell] == cell {
      // The bubble next door swallows this one.
      result = renamed(result, cell, result[other])
    } else {
      result[cell] = result[other]
    }
  }

  result
}

fn renamed(owner: [Int], from: Int, to: Int) -> List<Int> {
  owner.map(bubble => if bubble == from { to } else { bubble })
}

// Gives each bubble the number that it has earned.
fn puzzle_for(walls: [Wall], owner: [Int]) -> Puzzle {
  var neighbors = List.filled_by(owner.size, _ => Set<Int>())
  for wall in walls {
    if owner[wall.a] == owner[wall.b] { continue }
    neighbors[owner[wall.a]].add(owner[wall.b])
    neighbors[owner[wall.b]].add(owner[wall.a])
  }

  var numbers = List<Int?>()
  for cell, bubble in owner {
    numbers.push(if bubble == cell { neighbors[cell].size } else { none })
  }

  Puzzle { numbers, walls }
}
