// The soap film round a board's bubbles, as loops of beads. Neighbors share the beads of the walls
// between them.
import ./foam { Edge, Foam, edges_round }
import ./point { Point }

const pieces_per_edge = 4

// A bubble has one loop round its outside, and another round any bubbles that it encloses. `label`
// is where its number goes.
pub data Skin { bubble: Int, loops: List<List<Int>>, label: Point }

pub data Film { beads: List<Point>, skins: List<Skin>, cell_width: F64 }

pub fn Film.new(foam: Foam, bubble_of: [Int]) -> Film {
  claim every skin in result.skins { identical(skin.label, foam.center(skin.bubble)) }
  claim every bubble in bubble_of { result.skins.any(skin => skin.bubble == bubble) }

  var film = Film { beads: foam.corners, skins: [], cell_width: foam.cell_width }
  beads_along = film.thread_edges(foam)
  for bubble in Set.of(bubble_of) {
    loops = chained(boundary(foam, bubble_of, bubble))
      .map(edges => edges.flat_map(edge => beads_along[edge]))
    film.skins.push(Skin { bubble, loops, label: foam.center(bubble) })
  }

  film
}

pub fn Film.outlines(self, skin: Skin) -> List<List<Point>> {
  skin.loops.map(beads => beads.map(bead => @beads[bead]))
}

// Strings beads along every edge, and returns those of each, without the corner that it ends at.
fn Film.thread_edges(edit self, foam: Foam) -> Map<Edge, List<Int>> {
  var beads_along = Map<Edge, List<Int>>()
  for edge in foam.cells.flat_map(cell => edges_round(cell)) {
    if beads_along.has(edge) { continue }
    var between = List<Int>()
    for piece in 1..pieces_per_edge {
      between.push(@beads.size)
      share = F64(piece) / F64(pieces_per_edge)
      @beads.push(foam.corners[edge.from].toward(foam.corners[edge.to], share))
    }

    beads_along[edge] = [edge.from] + between
    beads_along[edge.reversed()] = [edge.to] + between.reversed()
  }

  beads_along
}

fn boundary(foam: Foam, bubble_of: [Int], bubble: Int) -> List<Edge> {
  var edges = List<Edge>()
  for cell, corners in foam.cells {
    if bubble_of[cell] == bubble { edges.append(edges_round(corners)) }
  }

  edges.filter(edge => not edges.has(edge.reversed()))
}

// Puts edges end to end, in as many closed loops as it takes.
fn chained(take edges: List<Edge>) -> List<List<Edge>> {
  var loops = List<List<Edge>>()
  while edges.pop() is some(first) {
    var chain: List<Edge> = [first]
    while edges.find_where(edge => edge.from == chain[chain.size - 1].to) is some(next) {
      chain.push(edges.remove(next))
    }

    loops.push(chain)
  }

  loops
}
