// Fresh foams in the page. Its clock moves only while a test waits, so until then a foam that's
// being made isn't ready.
import test_tabs { open_tab, wait }
import ./level { Level }
import ./playing { Player, play, play_fresh }
import ./samples { fresh_level }

with test_tabs

const blowing = "Blowing a fresh foam…"

test "a link gives the same foam in two browsers, and hints alone solve it" {
  set_time_limit(180s)
  (phone, desktop) = (play_fresh("lather-4821", browser: "phone"), play_fresh("lather-4821"))
  phone.tab.resize(390, 664)
  for player in [phone, desktop] {
    expect player.heading() == "Fresh · Lather 4821"
    expect player.status() == "14 cells still need a number."
    player.tab.set_reduced_motion(true)
    player.follow_hints()
    expect player.status() == "All 10 bubbles have just the neighbors they wanted."

    // The solved board was saved with its recipe, which is the one that the other tests check.
    saved = player.saved_fresh().played.values()
    expect saved is [foam] and Level(foam.recipe) == player.level
  }
}

test "the page makes the foams that were tested, with nothing red, and takes a move on each" {
  set_time_limit(120s)
  (slug, loose) = each(("suds-1", 9), ("froth-312", 21), ("spindrift-999999", 28))
  player = play_fresh(slug)
  expect player.status() == "{loose} cells still need a number."
  player.solve(count: 1)
  expect player.status() == "{loose - 1} cells still need a number."
  expect player.saved_fresh().played.values() is [foam] and Level(foam.recipe) == player.level
}

test "a foam that's being made takes no move, and the gallery and help still open" {
  set_time_limit(120s)
  player = Player { tab: open_tab("/?fresh=suds-1"), level: fresh_level("suds-1") }
  tab = player.tab
  player.solve(count: 1)
  for key in ["up", "k", "h", "h", "ctrl+z", "ctrl+shift+z"] { tab.press(key) }
  for step in ["Foams", "Close", "How to play", "Close"] { tab.click(step) }
  expect player.status() == blowing and not tab.is_visible("Next foam")

  // A press that began while it was being made is no move either.
  wall = player.level.puzzle.walls[0]
  tab.click("Keep")
  player.point_at(player.wall(wall.a, wall.b))
  tab.pointer_down()
  expect player.status() == blowing
  wait(1s)
  tab.pointer_up()
  expect player.status() == "9 cells still need a number." and tab.is_disabled("Start over")
  expect tab.stored_keys(:local) == []
}

test "a fresh foam's marks are saved, and it's the one to come back to" {
  set_time_limit(120s)
  player = play_fresh("suds-7")
  player.solve(count: 2)
  player.tab.visit("/")
  expect player.heading() == "Fresh · Suds 7" and player.status() == "7 cells still need a number."
  for step in ["Foams", "Foam 3"] { player.tab.click(step) }
  player.tab.visit("/")
  expect player.heading() == "Foam 3 of 36 · First breaths"
}

test "the keys for Undo and Redo make no move in a foam that has none" {
  player = play_fresh("suds-7")
  for key in ["ctrl+z", "ctrl+shift+z"] { player.tab.press(key) }
  expect player.saved_fresh().played.size == 0
}

test "two tabs share a fresh foam, and a third leaves its marks alone" {
  set_time_limit(180s)
  (first, second, third) = (play_fresh("suds-7"), play_fresh("suds-7"), play_fresh("suds-1"))
  numbered = play(5)
  first.solve(count: 2)
  third.solve(count: 1)
  numbered.solve(count: 3)
  expect second.status() == "7 cells still need a number." and first.tab.is_enabled("Undo")
  second.tab.click("Start over")
  expect first.status() == "9 cells still need a number." and first.tab.is_disabled("Undo")
  for player in [third, numbered] { player.tab.reload() }
  expect third.status() == "8 cells still need a number."
  expect numbered.status() == "6 cells still need a number."
}

test "a move in a tab which missed a save of its fresh foam doesn't erase that save" {
  player = play_fresh("suds-7")
  player.solve(count: 2)
  theirs = player.tab.stored(:local, "fresh-progress")
  player.tab.click("Start over")
  player.tab.store(:local, "fresh-progress", theirs, is_heard: false)
  player.solve(count: 1)
  expect player.tab.stored(:local, "fresh-progress") == theirs
  expect player.status() == "7 cells still need a number."
}

test "a fresh foam can be played when nothing can be saved, or what's saved can't be read" {
  set_time_limit(120s)
  player = play_fresh("suds-1")
  if each(false, true) {
    player.tab.set_storage_full(true)
  } else {
    for key in ["fresh-progress", "last-fresh"] { player.tab.store(:local, key, "soap") }
  }

  player.solve()
  expect player.status() == "All 6 bubbles have just the neighbors they wanted."
}
