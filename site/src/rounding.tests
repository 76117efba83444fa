import math { pi }
import ./exhaustive { neighbors_of }
import ./grids { solved }
import ./samples { level_at, level_count }

fn length_of(film: Film, pieces: [(Int, Int)]) -> F64 {
  pieces.sum(((from, to)) => film.beads[from].distance_to(film.beads[to]))
}

fn pieces_of(skin: Skin) -> List<(Int, Int)> {
  skin.loops.flat_map(
    beads => List.filled_by(beads.size, i => (beads[i], beads[(i + 1) % beads.size]))
  )
}

// This is 1 for a foam of circles, and less for any other.
fn roundness(film: Film) -> F64 {
  total = film.skins.sum(
    skin => 4.0 * pi * area_of(film, skin) / length_of(film, pieces_of(skin)).powi(2)
  )
  total / F64(film.skins.size)
}

test "a foam that has rounded out still shows its solution" {
  set_time_limit(120s)
  level = level_at(each(1..=level_count))
  answer = solved(level.puzzle).bubble_of
  before = Film(level.foam, answer)
  var rounding = Rounding(before)
  rounding.advance_to(steps_to_settle)
  film = rounding.film
  expect roundness(film) > roundness(before)
  for skin in film.skins {
    // The picture ends at 1.04, just outside the foam's square.
    expect film.outlines(skin)
      .all(outline => outline.all(bead => max(bead.x.abs(), bead.y.abs()) < 1.04))
    neighbors = neighbors_of(level.puzzle, answer, skin.bubble)
    for other in film.skins {
      loops_round_it = film.outlines(skin).count(outline => other.label.is_inside(outline))
      expect (loops_round_it % 2 == 1) == (other.bubble == skin.bubble)
      theirs = Set.of(pieces_of(other))
      shared = pieces_of(skin).filter(((from, to)) => theirs.has((to, from)))
      expect shared.is_empty() != neighbors.has(other.bubble)
      if not shared.is_empty() { expect length_of(film, shared) / film.cell_width > 0.2 }
    }
  }
}
