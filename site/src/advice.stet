// The panel beside the foam, which teaches, and then leads on to the next foam.
import icons { Icon }
import ./catalog { foam_count }
import ./destination { Destination }
import ./foam_id { FoamId }
import ./game
import ./opening
import ./saves

// The first foams were chosen to suit their lessons.
const lessons: List<(Text, Text)> = [
  (
    "A number counts a bubble’s neighbors",
    "Give every blank cell to a number, so that each bubble touches exactly that many others. Drag from the 3 into a blank cell to pop the wall between them.",
  ),
  (
    "A neighbor counts once",
    "However many walls two bubbles share, they are one neighbor to each other. The dots round a number light up as its neighbors are settled.",
  ),
  (
    "A point isn’t a wall",
    "The two 2s here meet only at a corner, so that doesn’t make them neighbors. Bubbles have to share a wall.",
  ),
  (
    "Keep the walls you’re sure of",
    "Choose Keep, or right-click, to mark a wall as real. No drag will pop it. That’s only a note to yourself, since every wall between two bubbles counts in the end.",
  ),
]

const tips: List<(Text, Text)> = [
  (
    "Start with a full number",
    "Once all of a number’s dots are lit, every cell beside it must go to that bubble, or to a neighbor that it already has.",
  ),
  (
    "Large numbers have to travel",
    "Ask which bubbles a large number could possibly reach, and which cells it needs to get there.",
  ),
  (
    "A 1 is wrapped up",
    "A 1 has a single neighbor, which has to stand between it and everything else.",
  ),
  (
    "You never have to guess",
    "Each foam has one answer. While your marks are right, there is always a cell that only one bubble can take.",
  ),
]

fn advice_for(destination: Destination) -> (Text, Text) {
  match destination {
    :foam(:numbered(number)) => lessons.get(number - 1) else tips[(number - 1) % tips.size]
    :foam(:fresh(name)) | :search(name) => tips[name.number % tips.size]
  }
}

pub view Advice() {
  <section class="advice panel" class.won={game.is_solved} aria-label="Advice" aria-live="polite">
    if game.is_solved and opening.stage is :ready(foam, _) {
      <Congratulations foam={foam}/>
    } else {
      (title, text) = advice_for(opening.destination)
      <h2>{title}</h2>
      <p>{text}</p>
    }
  </section>
}

view Congratulations(foam: FoamId) {
  <h2>"The foam has settled"</h2>
  match foam {
    :numbered(number) => if saves.progress.unsolved_after(number) is some(next) {
      <p>"That’s {saves.progress.solved.size} of {foam_count} solved."</p>
      <NextFoam on.choose={opening.open(:foam(:numbered(next)))}/>
    } else {
      <p>"That’s all {foam_count} of them. Next comes a fresh one."</p>
      <NextFoam on.choose={opening.open_fresh(:spindrift)}/>
    }
    :fresh(name) => {
      <p>"That’s {saves.fresh_progress.solved_count()} fresh solved."</p>
      <NextFoam on.choose={opening.open_fresh(name.size)}/>
    }
  }
}

view NextFoam(on.choose) {
  <button class="primary" on.click={on.choose()}>
    "Next foam" <Icon name={icons.arrow_right}/>
  </button>
}
