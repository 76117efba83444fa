import widgets/tooltips { Tooltips }
import ./advice { Advice }
import ./catalog
import ./foam_view { FoamView }
import ./game
import ./network_view { NetworkView }
import ./status
import ./toolbar { Toolbar }

view Page() {
  <main class="game">
    <header>
      <h1>"Counting Bubble Neighbors"</h1>
      <p class="place">
        "Foam {game.number} of {catalog.foam_count} · {catalog.chapter_of(game.number).title}"
      </p>
    </header>
    <Advice/>
    <section class="stage" aria-label="Board">
      <FoamView/>
      <StatusLine/>
      <Toolbar/>
    </section>
    <NetworkView/>
    <Tooltips/>
  </main>
}

view StatusLine() {
  live is_trouble = game.refusal is not none or not status.crowded_bubbles(game.shown).is_empty()

  <p id="status" role="status" class.trouble={@is_trouble}>
    if game.refusal is some(refusal) {
      {status.explain(refusal)}
    } else {
      {status.describe(game.shown)}
    }
  </p>
}
