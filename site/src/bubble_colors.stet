// The color that each bubble has just now, so that the network can keep in step with the foam.
import ./foam_picture
import ./game
import ./opening
import ./soap { Soap }

var last_drawn = Map<Int, Soap>()

// The bubbles as the finale is drawing them.
pub live in_finale = if game.is_solved { @last_drawn } else { Map<Int, Soap>() }

pub fn start_finale() { @last_drawn.clear() }

pub fn note_drawn(take soaps: Map<Int, Soap>) { @last_drawn = soaps }

// Until the finale has drawn a bubble, it has its color of play.
pub fn soap_showing(bubble: Int) -> Soap {
  @in_finale.get(bubble) else foam_picture.soap_of(opening.level, game.shown, bubble)
}
