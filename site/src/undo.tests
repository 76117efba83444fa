// Undo, Redo and Start over. interrupted_press.tests has them during a press.
import test_tabs
import ./playing { play, play_fresh }

with test_tabs

test "a whole drag is one step to undo, and so is starting over" {
  player = play(1)
  player.drag([4, 2, 4, 5])
  player.tab.click("Undo")
  expect player.status() == "3 cells still need a number." and player.tab.is_disabled("Undo")
  player.tab.click("Redo")
  player.tab.click("Start over")
  expect player.status() == "3 cells still need a number."
  player.tab.click("Undo")
  expect player.status() == "1 cell still needs a number."
}

test "a solved foam can be started over, and stays among the solved" {
  player = play(1)
  player.solve()
  for step in ["Start over", "Undo", "Redo"] { player.tab.click(step) }
  player.tab.reload()
  player.drag([4, 5])
  expect player.status() == "2 cells still need a number."
  player.tab.click("Foams")
  expect player.tab.is_visible("Foam 1, solved")
}

test "the keys for Undo and Redo make no move in a foam that has none" {
  player = play_fresh("suds-7")
  for key in ["ctrl+z", "ctrl+shift+z"] { player.tab.press(key) }
  expect player.saved_fresh().played.size == 0
}
