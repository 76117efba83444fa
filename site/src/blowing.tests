// Making a fresh foam in the page. Its clock moves only while a test waits, so until then a foam
// that's being made isn't ready.
import test_tabs { css, open_tab, wait }
import ./blower
import ./fresh { FoamSize }
import ./level { Level }
import ./playing { Player, blowing, play, play_fresh }
import ./samples { fresh_level }

with test_tabs

test "a link gives the same foam in two browsers, and hints alone solve it" {
  set_time_limit(180s)
  (phone, desktop) = (play_fresh("lather-4821", browser: "phone"), play_fresh("lather-4821"))
  phone.tab.resize(390, 664)
  for player in [phone, desktop] {
    expect player.heading() == "Fresh · Lather 4821"
    expect player.status() == "14 cells still need a number."
    player.tab.set_reduced_motion(true)
    player.solve_by_hints()
    expect player.status() == "All 10 bubbles have just the neighbors they wanted."

    // The solved board was saved with its recipe, which is the one that the other tests check.
    saved = player.saved_fresh().played.values()
    expect saved is [foam] and Level(foam.recipe) == player.level
  }
}

test "the page makes the foams that were tested, with nothing red, and takes a move on each" {
  set_time_limit(120s)
  (slug, loose) = each(("suds-1", 9), ("froth-312", 21), ("spindrift-999999", 28))
  player = play_fresh(slug)
  expect player.status() == "{loose} cells still need a number."
  player.solve(count: 1)
  expect player.status() == "{loose - 1} cells still need a number."
  expect player.saved_fresh().played.values() is [foam] and Level(foam.recipe) == player.level
}

test "a foam that's being made takes no move, and the gallery and help still open" {
  set_time_limit(120s)
  player = Player { tab: open_tab("/?fresh=suds-1"), level: fresh_level("suds-1") }
  tab = player.tab
  player.solve(count: 1)
  for key in ["up", "k", "h", "h", "ctrl+z", "ctrl+shift+z"] { tab.press(key) }
  for step in ["Foams", "Close", "How to play", "Close"] { tab.click(step) }
  expect player.status() == blowing and not tab.is_visible("Next foam")

  // A press that began while it was being made is no move either.
  wall = player.level.puzzle.walls[0]
  tab.click("Keep")
  player.point_at(player.wall(wall.a, wall.b))
  tab.pointer_down()
  expect player.status() == blowing
  wait(1s)
  tab.pointer_up()
  expect player.status() == "9 cells still need a number." and tab.is_disabled("Start over")
  expect tab.stored_keys(:local) == []
}

test "each Fresh button opens a foam of its size, which is then the one to come back to" {
  set_time_limit(120s)
  size = each(FoamSize.all)
  player = play(1)
  for step in ["Foams", "Fresh {size.title}"] { player.tab.click(step) }
  name = player.name_in_address() else panic("the address names the foam")
  expect name.size == size and player.heading() == "Fresh · {size.title} {name.number}"
  wait(1s)
  player.tab.visit("/")
  expect player.heading() == "Fresh · {size.title} {name.number}"
}

test "a foam that's abandoned never turns up" {
  set_time_limit(120s)
  player = play(1)
  tab = player.tab
  player.drag([4, [2, 5, 6].max_by(cell => player.cell(cell).y) else 0])
  for step in ["Foams", "Fresh Spindrift"] { tab.click(step) }
  expect player.status() == blowing
  if each(false, true) {
    tab.visit("/?foam=1")
  } else {
    for step in ["Foams", "Foam 1"] { tab.click(step) }
  }

  wait(10s)
  expect tab.address() == "/?foam=1" and player.status() == "2 cells still need a number."
  tab.click("Foams")
  expect tab.count(css(".fresh canvas")) == 0 and tab.count(css(".fresh button")) == 4
  tab.visit("/")
  expect player.heading() == "Foam 1 of 36 · First breaths"
}

test "choosing one fresh foam while another is being made gives the second" {
  set_time_limit(120s)
  player = play(1)
  for step in ["Foams", "Fresh Spindrift", "Foams", "Fresh Suds"] { player.tab.click(step) }
  wait(10s)
  for key in ["up", "k"] { player.tab.press(key) }
  name = player.name_in_address() else panic("the address names the foam")
  expect name.size == :suds and player.saved_fresh().recipe_for(name) == blower.make(name)
}
