import test_tabs { css, open_tab }
import ./playing { play }

with test_tabs

test "solving a foam leads on to the next, which has nothing to undo" {
  player = play(1)
  player.solve()
  expect player.tab.is_visible("That’s 1 of 36 solved.")
  player.tab.click("Next foam")
  expect player.tab.texts(css(".place")) == ["Foam 2 of 36 · First breaths"]
  expect player.tab.address() == "/?foam=2" and player.tab.is_visible("A neighbor counts once")
  expect player.status() == "4 cells still need a number." and player.tab.is_disabled("Undo")
}

test "a later visit finds the same foam, as it was left" {
  player = play(5)
  player.solve(count: 3)
  player.tab.click("Undo")
  player.tab.visit("/")
  expect player.tab.texts(css(".place")) == ["Foam 5 of 36 · Suds"]
  expect player.status() == "7 cells still need a number."
}

test "an address that names no foam opens the first" {
  tab = open_tab("/?foam={each("0", "37", "soap")}")
  expect tab.texts(css(".place")) == ["Foam 1 of 36 · First breaths"]
}

test "two tabs share a foam, and neither a drag nor Undo in one erases the other's move" {
  set_time_limit(120s)
  (first, second) = (play(1), play(1))
  first.drag([4, 2])
  first.hold([4, 5])
  second.drag([4, 6])
  first.tab.pointer_up()
  expect first.status() == "1 cell still needs a number." and first.tab.is_disabled("Undo")
  second.drag([4, 5])
  expect first.tab.is_visible("Next foam")
}

test "playing another foam in another tab leaves this one's Undo alone" {
  (first, second) = (play(1), play(2))
  first.drag([4, 2])
  second.solve(count: 1)
  expect first.status() == "2 cells still need a number." and first.tab.is_enabled("Undo")
}

test "the game goes on when nothing can be saved" {
  player = play(1)
  player.tab.set_storage_full(true)
  player.solve()
  player.tab.click("Next foam")
  expect player.status() == "4 cells still need a number."
}
