import test_tabs { css, wait }
import ./playing { play }

with test_tabs

test "the gallery lists every foam, marks those that are solved, and opens any" {
  player = play(2)
  tab = player.tab
  player.solve()
  tab.click("Next foam")
  tab.click("Foams")
  wait(1s)
  expect tab.texts(css(".shelf button")) == List.filled_by(36, i => "{i + 1}")
  expect tab.is_visible("1 of 36 solved") and tab.is_visible("Foam 2, solved")
  expect tab.texts(css(".shelf [aria-current=true]")) == ["3"]
  tab.click("Foam 13")
  expect tab.count(css("dialog")) == 0 and player.status() == "14 cells still need a number."
}

test "a foam that's left half done is still half done on coming back" {
  player = play(1)
  player.drag([4, 5])
  for step in ["Foams", "Foam 2", "Foams", "Foam 1"] { player.tab.click(step) }
  expect player.status() == "2 cells still need a number."
}
