// The droplets that fly from a wall as it pops.
import browser
import ./board { Board }
import ./level { Level }
import ./paint { Pen }

const lifetime_ms = 450.0
const droplets = 12

data Burst { wall: Int, began: F64 }

pub type Spray { last_seen: Board? = none, bursts: List<Burst> = [] }

pub fn Spray.new() -> Spray { Spray {} }

pub fn Spray.is_still(self) -> Bool { @bursts.is_empty() }

// Starts a burst for each wall that has gone since the last frame, and drops those that are over.
pub fn Spray.advance(edit self, board: Board, now: F64) {
  @bursts.retain(burst => now - burst.began < lifetime_ms)
  if @last_seen is some(before) and before.puzzle == board.puzzle {
    for wall in board.walls_lost_since(before) { @bursts.push(Burst { wall, began: now }) }
  } else {
    @bursts.clear()
  }

  @last_seen = board
}

pub fn Spray.draw(self, pen: Pen, level: Level, now: F64) {
  for burst in @bursts {
    left = 1.0 - (now - burst.began) / lifetime_ms
    (from, to) = level.foam.ends(burst.wall)
    outward = to.minus(from).turned().times(level.grain() / from.distance_to(to))
    for i in 0..droplets {
      // The sine of a large step serves as a random speed that's the same on every frame.
      speed = 0.45 * (F64(i) * 2.4 + F64(burst.wall)).sin()
      start = from.toward(to, (F64(i) + 0.5) / F64(droplets))
      place = start.plus(outward.times(speed * (1.0 - left.powi(3))))
      paint.circle(pen, place, level.grain() * 0.035 * left)
      paint.fill(pen, "rgb(230 245 255 / 0.9)")
    }
  }
}
