import browser
import icons { Icon }
import site
import widgets/shortcuts
import widgets/tooltips { Tooltips }
import ./addresses { News }
import ./advice { Advice }
import ./copier { BrowserClipboard, Copier }
import ./dice { Dice, FairDice }
import ./foam_view { FoamView }
import ./gallery { Gallery }
import ./game
import ./help { Help }
import ./hinting
import ./hints
import ./keys
import ./network_view { NetworkView }
import ./opening
import ./press { WatchedMain }
import ./sound
import ./speaker { Speaker, WebAudio }
import ./status
import ./toolbar { Toolbar }

// The solver's sets are 64-bit numbers, which JavaScript is slow at.
const config = site.Config { wasm: ["site/src/blower"] }

with Speaker = WebAudio {}
with Copier = BrowserClipboard {}
with Dice = FairDice {}

// Nothing sounds except by way of `sound.play`, which heeds the switch.
claim never uses speaker.start_tone except [Speaker.play]
claim never uses Speaker except [sound.play]

view Page() {
  var listener = shortcuts.Listener()

  <WatchedMain
    class="game"
    class.lesson={opening.destination.is_lesson()}
    on.keydown={
      if @listener.press(event, keys.commands) is some(action) {
        keys.perform(action, event.repeat)
      }
    }
  >
    <Masthead/>
    <Advice/>
    <section class="stage" aria-label="Board">
      <FoamView/>
      <StatusLine/>
      <Toolbar/>
    </section>
    <NetworkView/>
    <Tooltips/>
  </WatchedMain>
}

view Masthead() {
  var is_choosing = false
  var is_helping = false

  <header>
    <h1>"Counting Bubble Neighbors"</h1>
    <p class="place">{opening.destination.heading()}</p>
    <button class="ghost small" on.click={@is_choosing = true}>
      <Icon name={icons.bubbles}/>"Foams"
    </button>
    <button
      class="ghost icon small"
      aria-label="Copy link"
      data-tip="Copy link"
      on.click={addresses.copy_link(opening.destination)}
    >
      <Icon name={icons.link}/>
    </button>
    <button
      class="ghost icon small"
      aria-label="How to play"
      data-tip="How to play"
      on.click={@is_helping = true}
    >
      <Icon name={icons.circle_question_mark}/>
    </button>
    <button
      class="ghost icon small"
      aria-label="Sound"
      data-tip="Sound"
      aria-pressed={sound.is_on}
      on.click={sound.toggle()}
    >
      <Icon name={if sound.is_on { icons.volume_2 } else { icons.volume_x }}/>
    </button>
  </header>
  if @is_helping { <Help on.close={@is_helping = false}/> }
  if @is_choosing {
    <Gallery
      on.close={
        @is_choosing = false
        press.note_gallery_closed()
      }
    />
  }
}

view StatusLine() {
  <p id="status" role="status">
    if opening.is_blowing {
      <span>
        "Blowing a fresh foam…"
        if opening.is_stalled { " It can’t start until there’s a connection." }
      </span>
      if addresses.news is some(news) { " " <LinkMessage news={news}/> }
    } else if addresses.news is some(news) {
      <LinkMessage news={news}/>
    } else if press.refusal is some(refusal) {
      <span class="trouble">{status.explain(refusal)}</span>
    } else if hinting.hint is some(hint) {
      <span class="golden">{hints.explain(game.committed, hint)}</span>
    } else {
      <span class.trouble={not status.crowded_bubbles(game.shown).is_empty()}>
        {status.describe(game.shown)}
      </span>
    }
  </p>
}

view LinkMessage(news: News) {
  match news {
    :bad_link => <span>"That link doesn't name a foam."</span>
    :copied => <span>"Link copied."</span>
    :not_copied(link) => <label class="link-to-copy">
      "Copy this link:"
      <input readonly value={link} autofocus on.mount={element.select()}/>
    </label>
  }
}
