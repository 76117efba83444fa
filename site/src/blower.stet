// Makes the foam that a fresh name stands for. Players' links rely on that never changing, so
// blower.tests pins it. It depends on the layout, the generator and which puzzles the solver can
// finish, as well as on all that's here.
import ./board { Board, Mark }
import ./foam { Foam, edges_round }
import ./fresh { Name, last_number }
import ./generator
import ./level { Level, Recipe }
import ./neighbors
import ./point { Point }
import ./puzzle { Puzzle }
import ./solver { is_answer }

// These are shares of a cell's width. A cell needs room round its middle for a tap and for a
// number's dots, and cells that all but touched would look like neighbors.
const middle_room = 0.3
const corner_room = 0.2

// A few seeds give no good foam, so each name has an endless supply, which it shares with no other
// name of its size and with none of the catalog's foams.
export fn make(name: Name) -> Recipe {
  claim has_one_answer(Level(result).puzzle)

  var seed: Int = name.number
  loop {
    seed += last_number + 1
    if not is_clear(Foam(name.size.cells, seed)) { continue }
    recipe = generator.generate(name.size.cells, name.size.most_numbers, seed) else continue
    if needs_no_guess(Level(recipe).puzzle) { return recipe }
  }
}

// The first foam from `start` on that has no number above 9, and whose name isn't to be avoided. It
// passes over whole names, and not seeds, so that a name still stands for just one foam.
export fn make_single_digit(start: Name, avoided: [Name]) -> (Name, Recipe) {
  claim every number in Level(result.1).puzzle.numbers {
    if number is some(it) { it <= 9 }
  }

  claim has_one_answer(Level(result.1).puzzle)
  claim result.1 == make(result.0)
  claim result.0.size == start.size and not avoided.has(result.0)

  var name = start
  loop {
    if not avoided.has(name) {
      recipe = make(name)
      if Level(recipe).puzzle.numbers.all(number => number is none | some(0..=9)) {
        return (name, recipe)
      }
    }

    name = Name { ..name, number: name.number % last_number + 1 }
  }
}

spec fn has_one_answer(puzzle: Puzzle) -> Bool {
  any answer: Board {
    is_answer(puzzle, answer) and every other: Board {
      if is_answer(puzzle, other) { other.bubble_of == answer.bubble_of }
    }
  }
}

// Whether the solver finishes this puzzle, with an answer that the game would accept.
fn needs_no_guess(puzzle: Puzzle) -> Bool {
  claim if result { has_one_answer(puzzle) }

  owner = solver.solve(puzzle) else return false
  marks =
    puzzle.walls.map(wall => if owner[wall.a] == owner[wall.b] { Mark.popped } else { Mark.faint })
  answer = Board.marked(puzzle, marks) catch _ { return false }
  neighbors.is_solved(answer)
}

// Whether every cell can be pointed at, and it's plain to see which cells share a wall.
fn is_clear(foam: Foam) -> Bool {
  if foam.cells.any(corners => corners.size < 3) { return false }
  for cell, own in foam.cells {
    if not has_room(foam, cell, foam.center(cell), middle_room, is_inside: true) { return false }
    for other, theirs in foam.cells {
      if other == cell { continue }
      strangers = theirs.filter(corner => not own.has(corner)).map(corner => foam.corners[corner])
      if not strangers.all(place => has_room(foam, cell, place, corner_room)) { return false }

      // One shared corner is a point, and two are the ends of a wall.
      walls = foam.walls.count(wall => wall.across_from(cell) == other)
      if walls != (if theirs.size - strangers.size >= 2 { 1 } else { 0 }) { return false }
    }
  }

  true
}

// Whether this place is on the given side of a cell's outline, and well clear of it.
fn has_room(foam: Foam, cell: Int, place: Point, room: F64, is_inside: Bool = false) -> Bool {
  place.is_inside(foam.polygon(cell)) == is_inside and edges_round(foam.cells[cell]).all(edge => {
    nearest = place.nearest_on_line(foam.corners[edge.from], foam.corners[edge.to])
    place.distance_to(nearest) > room * foam.cell_width
  })
}
