import test_tabs { css, open_tab, wait }
import ./playing { Player, play, play_fresh }

with test_tabs

const bad_link = "That link doesn't name a foam."

test "a bad link opens the foam last used, and says so" {
  set_time_limit(180s)
  player = play(5)
  player.solve(count: 1)
  queries = [
    "fresh=lather-0",
    "fresh=lather-007",
    "fresh=lather-1000000",
    "fresh=Lather-7",
    "fresh=huge-5",
    "fresh=",
    "fresh",
    "foam=37",
    "foam=",
    "foam=3&fresh=x",
    "single-digits-from=lather-0",
    "single-digits-from=suds-7&foam=37",
  ]
  for query in queries {
    player.tab.visit("/?{query}")
    expect player.heading() == "Foam 5 of 36 · Suds" and player.status() == bad_link
  }

  player.tab.visit("/?from=a-friend")
  expect player.status() == "8 cells still need a number."
}

test "a bad link opens a fresh foam if that was the last used, even one that has to be made" {
  player = play(1)
  player.tab.store(:local, "last-fresh", `"suds-7"`)
  player.tab.visit("/?foam=0")
  expect player.status() == "Blowing a fresh foam… {bad_link}"
  wait(1s)
  expect player.heading() == "Fresh · Suds 7" and player.status() == bad_link
}

fn copied_query(player: Player) -> Text {
  (site, query) = (player.tab.copied() else "").cut('?')
  expect site.starts_with("http") and site.contains("://") and site.ends_with("/")
  query else ""
}

test "Copy link copies the open foam's full address, with no marks and no other foam" {
  set_time_limit(120s)
  player = play_fresh("suds-7")
  tab = player.tab
  player.solve(count: 1)
  tab.visit("/?foam={each("3", "soap")}&fresh=suds-7")
  expect player.heading() == "Fresh · Suds 7" and player.status() == "8 cells still need a number."
  tab.click("Copy link")
  expect player.status() == "Link copied." and copied_query(player) == "fresh=suds-7"
  for step in ["Foams", "Foam 12"] { tab.click(step) }
  tab.visit("/")
  tab.click("Copy link")
  expect player.status() == "Link copied." and copied_query(player) == "foam=12"
}

// Froth 5 has a 10, and Froth 6 has 21 blank cells and nothing above 7.
test "a link that's copied during a search for single digits leads to the foam that was found" {
  set_time_limit(120s)
  player = play(1)
  tab = player.tab
  tab.visit("/?single-digits-from=froth-5")
  tab.click("Copy link")
  expect player.heading() == "Fresh · Froth"
  expect player.status() == "Blowing a fresh foam… Link copied."
  link = "/?{copied_query(player)}"
  wait(1s)
  expect player.heading() == "Fresh · Froth 6" and tab.address() == "/?fresh=froth-6"
  expect player.status() == "Link copied." and tab.stored_keys(:local) == []
  tab.click("Copy link")
  expect copied_query(player) == "fresh=froth-6"

  for key in ["h", "h"] { tab.press(key) }
  tab.visit(link)
  wait(1s)
  expect player.heading() == "Fresh · Froth 6"
    and player.status() == "20 cells still need a number."
  expect tab.is_enabled("Start over")
}

test "a message about a link stays until the next move, hint or change of foam" {
  set_time_limit(180s)
  player = play(1)
  tab = player.tab
  message = each(bad_link, "Link copied.")
  for ending in ["a drag", "a tap", "a refusal", "Undo", "Hint", "another foam"] {
    tab.store(:local, "progress", none)
    tab.visit("/?foam=0")
    if ending == "Undo" {
      player.drag([4, 2])
      if message == bad_link { continue }
    }

    if message != bad_link { tab.click("Copy link") }
    for step in ["How to play", "Close", "Keep", "Pop"] { tab.click(step) }
    player.click(player.cell(4))
    for key in ["up", "escape", "ctrl+shift+z"] { tab.press(key) }
    wait(1m)
    expect player.status() == message
    match ending {
      "a drag" => player.hold([4, 5])
      "a tap" => player.click(player.wall(4, 5))
      "a refusal" => player.click(player.wall(0, 4))
      "another foam" => for step in ["Foams", "Foam 2"] { tab.click(step) }
      button => tab.click(button)
    }

    expect player.status() != message
    if ending == "a drag" { tab.pointer_up() }
  }
}

test "Copy link is answered over a hint or a refusal" {
  player = play(1)
  if each(false, true) { player.tab.click("Hint") } else { player.click(player.wall(0, 4)) }
  player.tab.click("Copy link")
  expect player.status() == "Link copied."
}

type LockedClipboard {}

LockedClipboard is Copier {
  fn copy_text(self, _text: Str) -> Copier.copy_text { :refused }
}

test "if the browser won't copy the link, it's shown, and moves no button"
    with Copier = LockedClipboard {} {
  player = play_fresh("suds-999999")
  tab = player.tab
  tab.resize(360, 550)
  buttons = tab.bounding_boxes(css("button"))
  tab.click("Copy link")
  link = tab.value(css("#status input"))
  expect link.starts_with("http") and link.ends_with("/?fresh=suds-999999")
  expect tab.is_focused(css("#status input")) and not tab.has_text(css("#status"), "Link copied.")
  expect tab.bounding_boxes(css("button")) == buttons
    and not tab.overflows_horizontally(css("html"))
  player.solve(count: 1)
  expect player.status() == "8 cells still need a number."
}

test "an address that names no foam opens the first" {
  tab = open_tab("/?foam={each("0", "37", "soap")}")
  expect tab.texts(css(".place")) == ["Foam 1 of 36 · First breaths"]
}
