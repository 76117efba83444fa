// All that the browser keeps of the game. sound.stet keeps its own switch.
import storage
import ./board { Board }
import ./catalog { FoamNumber }
import ./foam_id { FoamId }
import ./fresh { Name }
import ./fresh_progress { FreshProgress }
import ./game
import ./level { Recipe }
import ./progress { Progress }
import ./puzzle { Puzzle }

live saved_numbered = storage.slot("progress", Progress {}, on.outside_change: game.catch_up())

live saved_fresh =
  storage.slot("fresh-progress", FreshProgress {}, on.outside_change: game.catch_up())

pub live progress = @saved_numbered.value
pub live fresh_progress = @saved_fresh.value

// The foam last used is the fresh one that `last_fresh` names, if it isn't empty.
live last_opened = storage.slot("last-opened", 1)
live last_fresh = storage.slot("last-fresh", "")

live single_digits = storage.slot("single-digits", false)
pub live wants_single_digits = @single_digits.value

pub fn want_single_digits(is_wanted: Bool) { @single_digits.set(is_wanted) }

// A tab can miss another's save. If these find one, the game catches up with it there and then.
pub fn read_again() {
  @saved_numbered.read_again()
  read_fresh_again()
}

pub fn read_fresh_again() { @saved_fresh.read_again() }

pub fn last_used() -> FoamId {
  if Name.from_slug(@last_fresh.value) is some(name) { return :fresh(name) }
  :numbered(FoamNumber.of(@last_opened.value) else 1)
}

pub fn note_as_used(foam: FoamId) {
  match foam {
    :numbered(number) => {
      @last_opened.set(number)
      @last_fresh.set("")
    }
    :fresh(name) => @last_fresh.set(name.slug())
  }
}

pub fn note_move(foam: FoamId, recipe: Recipe, board: Board) {
  match foam {
    :numbered(number) => @saved_numbered.change(it => it.note(number, board))
    :fresh(name) => @saved_fresh.change(it => it.note(name, recipe, board))
  }

  note_as_used(foam)
}

pub fn known_recipe(foam: FoamId) -> Recipe? {
  match foam {
    :numbered(number) => catalog.recipe_for(number)
    :fresh(name) => @fresh_progress.recipe_for(name)
  }
}

pub fn board_for(foam: FoamId, puzzle: Puzzle) -> Board {
  match foam {
    :numbered(number) => @progress.board_for(number, puzzle)
    :fresh(name) => @fresh_progress.board_for(name, puzzle)
  }
}

pub fn has_solved(foam: FoamId) -> Bool {
  match foam {
    :numbered(number) => @progress.solved.has(number)
    :fresh(name) => @fresh_progress.is_solved(name)
  }
}
