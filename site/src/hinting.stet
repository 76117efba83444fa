// The hint that's showing. hints.stet works out what it is.
import ./addresses
import ./game
import ./hints { Hint }
import ./opening
import ./press

pub var hint: Hint? = none

// Asking once gives a hint, and asking again makes its move.
pub fn ask() {
  if game.is_solved or opening.is_blowing { return }
  addresses.dismiss_news()
  press.drop()
  if @hint is some(given) {
    game.commit(hints.follow(game.committed, given) catch _ { panic("a hint keeps the rules") })
  } else {
    @hint = hints.hint_for(game.committed)
  }
}

pub fn forget() { @hint = none }
