// The Fresh shelf's "Single digits only".
import json
import test_tabs { css, wait }
import ./blower
import ./dice { Dice }
import ./fresh { FoamSize, Name }
import ./level { Level }
import ./playing { Player, blowing, play, play_fresh }
import ./progress { Progress }

with test_tabs

const box = "Single digits only"

fn toggle_box(player: Player) {
  for step in ["Foams", box, "Close"] { player.tab.click(step) }
}

fn press_fresh(player: Player, size: FoamSize) {
  for step in ["Foams", "Fresh {size.title}"] { player.tab.click(step) }
  expect player.status() == blowing
}

// The numbers of the foam that's showing, from lines such as "A 3 has 1".
fn shown_numbers(player: Player) -> List<Int> {
  player.tab.texts(css(".network li"))
    .map(line => line.words().list()[1].to_int() else panic("that's a number"))
}

fn largest_once_ready(player: Player) -> Int {
  wait(1s)
  shown_numbers(player).max() else panic("the foam is ready")
}

test "the box starts unticked and is remembered, and ticking it is no move" {
  player = play(1)
  tab = player.tab
  for is_ticked in [true, false] {
    tab.click("Foams")
    expect tab.is_checked(box) != is_ticked
    tab.click(box)
    expect tab.is_visible("Fresh Suds") and tab.is_checked(box) == is_ticked
    expect tab.stored_keys(:local) == ["single-digits"] and tab.address() == "/?foam=1"
    tab.reload()
    expect player.status() == "3 cells still need a number." and tab.is_disabled("Undo")
  }
}

test "ticking the box keeps the open foam with its 11, its marks, its Undo and its hint" {
  player = play(36)
  player.solve(count: 1)
  player.tab.click("Hint")
  screen = player.tab.screen()
  toggle_box(player)
  expect largest_once_ready(player) == 11 and player.tab.screen() == screen
  expect player.tab.is_enabled("Undo") and player.tab.is_visible("Do it")
}

test "with the box ticked, each Fresh button gives the foam of a name, with single digits" {
  set_time_limit(180s)
  size = each(FoamSize.all)
  player = play(1)
  toggle_box(player)
  press_fresh(player, size)
  expect largest_once_ready(player) <= 9
  name = player.name_in_address() else panic("the address names the foam")
  expect name.size == size and player.heading() == "Fresh · {size.title} {name.number}"
  expect shown_numbers(player) == Level(blower.make(name)).puzzle.numbers.filter_map(it => it)
  expect player.saved_fresh().played.size == 0

  // It was chosen in the page, so it's the one to come back to.
  player.tab.visit("/")
  expect player.heading() == "Fresh · {size.title} {name.number}"
}

type LoadedDice { always: Int }

LoadedDice is Dice {
  fn roll(self, _sides: Int) -> Int { @always }
}

test "a Fresh button and Next foam pass over Froth 5's 10 just when the box is ticked"
    with Dice = LoadedDice { always: 5 } {
  set_time_limit(120s)
  (is_ticked, is_by_next_foam) = (each(false, true), each(false, true))
  player = if is_by_next_foam { play_fresh("froth-312") } else { play(1) }
  player.tab.set_reduced_motion(true)
  if is_ticked { toggle_box(player) }
  if is_by_next_foam {
    player.solve_by_hints()
    player.tab.click("Next foam")
  } else {
    press_fresh(player, :froth)
  }

  expect largest_once_ready(player) == (if is_ticked { 7 } else { 10 })
  expect player.heading() == "Fresh · Froth {if is_ticked { 6 } else { 5 }}"
  expect player.status() == "21 cells still need a number."
}

// Spindrift 2 has a 13, and 3 and 4 have only single digits.
test "a search goes on after a reload, or if the box is unticked meanwhile"
    with Dice = LoadedDice { always: 2 } {
  set_time_limit(120s)
  player = play(1)
  toggle_box(player)
  press_fresh(player, :spindrift)
  if each(false, true) { player.tab.reload() } else { toggle_box(player) }
  expect player.status() == blowing and largest_once_ready(player) == 9
  expect player.heading() == "Fresh · Spindrift 3"
}

test "ticking the box doesn't change a foam that's being made, or one that a link names"
    with Dice = LoadedDice { always: 2 } {
  set_time_limit(120s)
  player = play(1)
  press_fresh(player, :spindrift)
  toggle_box(player)
  expect player.status() == blowing and largest_once_ready(player) == 13
  player.tab.visit("/?fresh=froth-5")
  expect largest_once_ready(player) == 10 and player.heading() == "Fresh · Froth 5"
}

test "a search passes over a foam that has been played, and unticking ends the searching"
    with Dice = LoadedDice { always: 2 } {
  set_time_limit(180s)
  player = play(1)
  toggle_box(player)
  for number in [3, 4] {
    press_fresh(player, :spindrift)
    expect largest_once_ready(player) == 9 and player.heading() == "Fresh · Spindrift {number}"
    for key in ["up", "k"] { player.tab.press(key) }
  }

  toggle_box(player)
  press_fresh(player, :spindrift)
  expect player.heading() == "Fresh · Spindrift 2" and largest_once_ready(player) == 13
}

test "a search that's abandoned never turns up" {
  set_time_limit(120s)
  player = play(1)
  tab = player.tab
  toggle_box(player)
  press_fresh(player, :spindrift)
  for step in ["Foams", "Foam 1"] { tab.click(step) }
  wait(30s)
  expect tab.address() == "/?foam=1" and player.status() == "3 cells still need a number."
  tab.click("Foams")
  expect tab.count(css(".fresh canvas")) == 0
  tab.visit("/")
  expect player.heading() == "Foam 1 of 36 · First breaths"
}

test "with the box ticked, Next foam skips none of the 36, and then gives single digits" {
  set_time_limit(300s)
  player = play(35)
  tab = player.tab
  tab.set_reduced_motion(true)
  tab.store(:local, "progress", json.encode(Progress { solved: List.filled_by(34, i => i + 1) }))
  toggle_box(player)
  player.solve_by_hints()
  tab.click("Next foam")
  expect tab.address() == "/?foam=36" and largest_once_ready(player) == 11

  var names = Set<Name>()
  for _ in 0..2 {
    player.solve_by_hints()
    tab.click("Next foam")
    expect tab.address().starts_with("/?single-digits-from=spindrift-")
    expect largest_once_ready(player) <= 9
    names.add(player.name_in_address() else panic("the address names the foam"))
  }

  tab.click("Foams")
  expect names.size == 2 and tab.is_visible("1 fresh solved") and tab.is_visible("36 of 36 solved")
}

test "two tabs share the box, and one that can't save it still heeds it" {
  (first, second) = (play(1), play(2))
  toggle_box(first)
  second.tab.click("Foams")
  expect second.tab.is_checked(box)
  second.tab.click(box)
  first.tab.set_storage_full(true)
  toggle_box(first)
  press_fresh(first, :suds)
  expect first.tab.address().starts_with("/?single-digits-from=suds-")
}

test "a small phone shows the box with the Fresh buttons, and a tap or the keyboard works it" {
  tab = play(1).tab
  tab.resize(360, 550)
  tab.click("Foams")
  dialog = tab.bounding_box(css("dialog"))
  parts = tab.bounding_boxes(css(".fresh button, .fresh label, .fresh input"))
  expect parts.size == 6 and dialog.y >= 0.0 and dialog.y + dialog.height <= 550.0
  for part in parts {
    expect part.x >= 0.0 and part.x + part.width <= 360.0
    expect part.y >= dialog.y and part.y + part.height <= dialog.y + dialog.height
  }

  // The middle of the label is on its words.
  tab.tap(css(".fresh label"))
  expect tab.is_checked(box)
  tab.focus("Fresh Spindrift")
  tab.press("tab")
  expect tab.is_focused(box)
  tab.press("space")
  expect not tab.is_checked(box) and tab.is_visible("Fresh Suds")
}
