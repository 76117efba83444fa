// Chooses the bubbles' colors. It goes only by where the numbers are, so it gives nothing away.
import ./foam { Foam }
import ./puzzle { Puzzle }

// These leave out red, which is kept for bubbles that are crowded.
const palette = [205.0, 305.0, 85.0, 155.0, 255.0, 338.0, 180.0, 280.0, 125.0, 230.0]

// Each numbered cell takes the hue that's least like those near it.
pub fn choose(foam: Foam, puzzle: Puzzle) -> Map<Int, F64> {
  var hues = Map<Int, F64>()
  for cell in puzzle.numbered_cells() {
    others = hues.map((other, hue) => (foam.center(cell).distance_to(foam.center(other)), hue))
    best = palette.min_by(
      hue => others.sum(((distance, taken)) => likeness(hue, taken) / distance.powi(3))
    )
    hues[cell] = best else panic("the palette isn't empty")
  }

  hues
}

fn likeness(a: F64, b: F64) -> F64 { (-(a - b).abs() / 25.0).exp() }

test "cells that share a wall get different hues" {
  foam = Foam(20, 1)
  hues = choose(foam, Puzzle { numbers: List.filled(20, some(1)), walls: foam.walls })
  expect foam.walls.all(wall => hues[wall.a] != hues[wall.b])
}
