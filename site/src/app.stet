import icons { Icon }
import widgets/tooltips { Tooltips }
import ./advice { Advice }
import ./catalog
import ./foam_view { FoamView }
import ./gallery { Gallery }
import ./game
import ./hints
import ./network_view { NetworkView }
import ./status
import ./toolbar { Toolbar }

view Page() {
  <main class="game">
    <Masthead/>
    <Advice/>
    <section class="stage" aria-label="Board">
      <FoamView/>
      <StatusLine/>
      <Toolbar/>
    </section>
    <NetworkView/>
    <Tooltips/>
  </main>
}

view Masthead() {
  var is_choosing = false

  <header>
    <h1>"Counting Bubble Neighbors"</h1>
    <p class="place">
      "Foam {game.number} of {catalog.foam_count} · {catalog.chapter_of(game.number).title}"
    </p>
    <button class="ghost small" on.click={@is_choosing = true}>
      <Icon name={icons.bubbles}/>"Foams"
    </button>
  </header>
  if @is_choosing { <Gallery on.close={@is_choosing = false}/> }
}

view StatusLine() {
  <p id="status" role="status">
    if game.refusal is some(refusal) {
      <span class="trouble">{status.explain(refusal)}</span>
    } else if game.hint is some(hint) {
      <span class="golden">{hints.explain(game.committed, hint)}</span>
    } else {
      <span class.trouble={not status.crowded_bubbles(game.shown).is_empty()}>
        {status.describe(game.shown)}
      </span>
    }
  </p>
}
