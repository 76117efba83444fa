// Which foam is open, and the worker that makes a fresh one.
import router
import worker
import ./addresses
import ./aim
import ./blower
import ./catalog
import ./destination { Destination }
import ./dice { Dice }
import ./foam_id { FoamId }
import ./fresh { FoamSize, Name, last_number }
import ./game
import ./level { Level, Recipe }
import ./saves

// What the worker is asked for: the foam of one name, or a search from that name on.
pub type Order = make(Name) | search(start: Name)
pub type Stage = ready(FoamId, Recipe) | blowing(Order)

pub var stage = stage_for(addresses.asked_for() else :foam(saves.last_used()))
pub live is_blowing = @stage is :blowing(_)
pub live level = if @stage is :ready(_, recipe) { Level(recipe) } else { Level.empty() }

// What the heading and the address name, even while the foam is being made.
pub live destination: Destination = match @stage {
  :ready(foam, _) => :foam(foam)
  :blowing(:make(name)) => :foam(:fresh(name))
  :blowing(:search(start)) => :search(start)
}

// The code that makes foams is fetched when it's first needed, and that can fail.
pub var is_stalled = false

// A button's foam counts as used once it's ready, and its search skips the foams that have a move.
// An address does neither, since it has to lead to the same foam again after a move in that foam.
table Opener | counts_as_used: Bool | skips_played: Bool {
  address    | false                | false
  button     | true                 | true
}

var opener = Opener.address

fn stage_for(wanted: Destination) -> Stage {
  match wanted {
    :foam(:numbered(number)) => :ready(:numbered(number), catalog.recipe_for(number))
    :foam(:fresh(name)) => if saves.fresh_progress.recipe_for(name) is some(recipe) {
      :ready(:fresh(name), recipe)
    } else {
      :blowing(:make(name))
    }
    :search(start) => :blowing(:search(start))
  }
}

pub fn open(chosen: Destination) {
  @opener = :button
  addresses.dismiss_news()
  aim.at_place(none)
  router.replace(chosen.address())
  enter(stage_for(chosen))
}

fn enter(next: Stage) {
  @stage = next
  if @opener.counts_as_used and next is :ready(foam, _) { saves.note_as_used(foam) }
  game.catch_up()
}

pub fn open_fresh(size: FoamSize) {
  saves.read_fresh_again()
  name = saves.fresh_progress.unplayed_from(size, Dice.roll(last_number))
    else panic("a browser has no room to save every foam of a size")
  open(if saves.wants_single_digits { :search(name) } else { :foam(:fresh(name)) })
}

// Opening another foam stops this task and its worker, so an abandoned foam never arrives.
task blow_fresh_foam {
  restart on @stage

  :blowing(order) = copy @stage else return
  @is_stalled = false
  loop {
    if await make_in_worker(order) is some((name, recipe)) {
      if order is :search(_) { router.replace(FoamId.fresh(name).address()) }
      enter(:ready(:fresh(name), recipe))
      return
    }

    @is_stalled = true
    await sleep(3s)
  }
}

fn make_in_worker(order: Order) -> (Name, Recipe)? {
  match order {
    :make(name) => await worker.run(() => (name, blower.make(name)))
    :search(start) => {
      avoided: List<Name> = if @opener.skips_played {
        saves.fresh_progress.played.keys()
      } else {
        []
      }

      await worker.run(() => blower.make_single_digit(start, avoided))
    }
  }
}
