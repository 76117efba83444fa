// Lets a finished foam settle as a real one would. Each film pulls itself shorter, while the air in
// each bubble pushes back to keep its area.
import ./film { Film, Skin }
import ./point { Point, area }

pub const steps_to_settle = 240

// These were tuned by eye. Lengths are shares of a cell's width.
const pull = 0.07
const slack_length = 0.4
const rim_tension = 0.75
const stiffness = 4.0

pub type Rounding {
  pub readonly film: Film,
  // The area that each skin started with.
  areas: List<F64>,
  // The pieces of film that have a bubble on their right, as pairs of beads.
  pieces: Set<(Int, Int)>,
  steps_taken: Int = 0,
}

pub fn Rounding.new(take film: Film) -> Rounding {
  claim identical(result.film, film)

  var pieces = Set<(Int, Int)>()
  for beads in film.skins.flat_map(skin => skin.loops) {
    for i, bead in beads { pieces.add((bead, beads[(i + 1) % beads.size])) }
  }

  areas = film.skins.map(skin => area_of(film, skin))
  Rounding { film, areas, pieces }
}

pub fn Rounding.advance_to(edit self, steps: Int) {
  // No bubble is lost, so neither is its number.
  claim @film.skins.map(skin => skin.bubble) == (old @film).skins.map(skin => skin.bubble)

  while @steps_taken < min(steps, steps_to_settle) {
    @move_beads()
    @move_labels()
    @stay_in_view()
    @steps_taken += 1
  }
}

fn area_of(film: Film, skin: Skin) -> F64 { film.outlines(skin).sum(outline => area(outline)) }

fn Rounding.move_beads(edit self) {
  var moved = copy @film.beads
  for s, skin in @film.skins {
    pressure = pull * stiffness * (1.0 - area_of(@film, skin) / @areas[s])
    for beads in skin.loops {
      for i, from in beads {
        to = beads[(i + 1) % beads.size]
        piece = @film.beads[to].minus(@film.beads[from])

        // A wall between two bubbles is visited from both sides, so each gives half of its pull.
        tension = if @pieces.has((to, from)) { 0.5 } else { rim_tension }

        // A short piece pulls less, so that no wall shrinks to a point and hides a contact.
        tug = piece.times(pull * tension / (piece.length() / @film.cell_width + slack_length))
        push = piece.turned().times(-pressure)
        moved[from] = moved[from].plus(push).plus(tug)
        moved[to] = moved[to].plus(push).minus(tug)
      }
    }
  }

  @film.beads = moved
}

// A bubble on the rim bulges outward, so the whole foam shrinks a little if it has to.
fn Rounding.stay_in_view(edit self) {
  var reach = 1.0
  for (bead, _) in @pieces {
    reach = max(reach, max(@film.beads[bead].x.abs(), @film.beads[bead].y.abs()))
  }

  for edit bead in @film.beads { bead = bead.times(1.0 / reach) }
  for edit room in @areas { room /= reach * reach }
}

// Each number drifts away from the nearest film, so it stays inside its bubble as that moves.
fn Rounding.move_labels(edit self) {
  for s in 0..@film.skins.size {
    label = @film.skins[s].label
    var push = Point {}
    var weight = 0.0
    for bead in @film.outlines(@film.skins[s]).flat_map(outline => outline) {
      nearness = 1.0 / bead.distance_to(label).powi(6)
      push = push.plus(label.minus(bead).times(nearness))
      weight += nearness
    }

    @film.skins[s].label = label.plus(push.times(0.1 / weight))
  }
}
