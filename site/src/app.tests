// The page as a whole. Each of its rules is tested in a file that's named for it.
import test_tabs
import ./playing { play }

with test_tabs

test "README.md's example solves foam 1, with the status that it gives at each step" {
  player = play(1)
  (below, upper_left, last) = (2, 5, 6)
  expect player.cell(below).y > 0.5 and player.cell(upper_left).x < 0.0
  expect player.status() == "3 cells still need a number."
  player.drag([4, below])
  expect player.status() == "2 cells still need a number."
  player.drag([4, upper_left])
  expect player.status() == "1 cell still needs a number."
  player.drag([4, last])
  expect player.status() == "All 4 bubbles have just the neighbors they wanted."
  expect player.tab.is_visible("Next foam")
}

test "dragging from the 3 through the blank cells solves the first foam" {
  player = play(1)
  expect player.status() == "3 cells still need a number."
  player.drag([4, 2, 4, 5])
  expect player.status() == "1 cell still needs a number."
  player.click(player.wall(4, 6))
  expect player.status() == "All 4 bubbles have just the neighbors they wanted."

  // A stray tap doesn't spoil it.
  player.click(player.cell(6))
  expect player.status() == "All 4 bubbles have just the neighbors they wanted."
}

test "the page survives a player who does anything at all" {
  set_time_limit(120s)
  play(5).tab.run_random_steps(40)
}
