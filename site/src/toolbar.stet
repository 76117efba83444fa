// The buttons under the foam.
import icons { Icon }
import ./game
import ./hinting
import ./opening
import ./press

pub view Toolbar() {
  <div class="toolbar">
    <div class="segmented" role="group" aria-label="Tool">
      <button aria-pressed={press.tool == :pop} on.click={press.choose_tool(:pop)}>
        <Icon name={icons.sparkle}/>"Pop"
      </button>
      <button aria-pressed={press.tool == :keep} on.click={press.choose_tool(:keep)}>
        <Icon name={icons.slash}/>"Keep"
      </button>
    </div>
    <button
      class="ghost icon"
      aria-label="Undo"
      data-tip="Undo"
      disabled={not game.can_undo}
      on.click={game.undo()}
    >
      <Icon name={icons.undo_2}/>
    </button>
    <button
      class="ghost icon"
      aria-label="Redo"
      data-tip="Redo"
      disabled={not game.can_redo}
      on.click={game.redo()}
    >
      <Icon name={icons.redo_2}/>
    </button>
    <button
      class="ghost icon"
      aria-label="Start over"
      data-tip="Start over"
      disabled={game.is_untouched}
      on.click={game.start_over()}
    >
      <Icon name={icons.rotate_ccw}/>
    </button>
    <button class="hint" disabled={game.is_solved or opening.is_blowing} on.click={hinting.ask()}>
      <Icon name={icons.lightbulb}/>
      if hinting.hint is none { "Hint" } else { "Do it" }
    </button>
  </div>
}
