// Which foam a visit comes back to.
import test_tabs { css, wait }
import ./playing { play }

with test_tabs

test "a foam that a search's link found is the one to come back to only once it has a move" {
  set_time_limit(120s)
  player = play(1)
  tab = player.tab
  for step in ["Foams", "Foam 21"] { tab.click(step) }
  tab.visit("/?single-digits-from=froth-5")
  wait(1s)
  expect player.heading() == "Fresh · Froth 6"
  tab.visit("/")
  expect player.heading() == "Foam 21 of 36 · Froth"

  tab.visit("/?single-digits-from=froth-5")
  wait(1s)
  for step in ["Hint", "Do it"] { tab.click(step) }
  tab.visit("/")
  expect player.heading() == "Fresh · Froth 6"
  expect player.status() == "20 cells still need a number."
}

test "a foam that was only opened is the one to come back to, unless a link names another" {
  tab = play(1).tab
  for step in ["Foams", "Foam 21"] { tab.click(step) }
  tab.visit("/")
  expect tab.texts(css(".place")) == ["Foam 21 of 36 · Froth"]
  tab.visit("/?foam=20")
  expect tab.texts(css(".place")) == ["Foam 20 of 36 · Lather"]
}
