// Several tabs that share what's saved, and a tab that has missed a save.
import test_tabs
import ./playing { play, play_fresh }

with test_tabs

test "two tabs share a foam, and neither a drag nor Undo in one erases the other's move" {
  set_time_limit(120s)
  (first, second) = (play(1), play(1))
  first.drag([4, 2])
  first.hold([4, 5])
  second.drag([4, 6])
  first.tab.pointer_up()
  expect first.status() == "1 cell still needs a number." and first.tab.is_disabled("Undo")
  second.drag([4, 5])
  expect first.tab.is_visible("Next foam")
}

test "playing another foam in another tab leaves this one's Undo alone" {
  (first, second) = (play(1), play(2))
  first.drag([4, 2])
  second.solve(count: 1)
  expect first.status() == "2 cells still need a number." and first.tab.is_enabled("Undo")
}

test "a move stays on the board though this tab missed another's save" {
  player = play(1)
  player.tab.store(:local, "progress", `{"marks":[],"solved":[7]}`, is_heard: false)
  player.drag([4, 5])
  expect player.status() == "2 cells still need a number." and player.tab.is_enabled("Undo")
}

test "nothing that's done in a tab which missed a save erases that save" {
  set_time_limit(120s)
  player = play(1)
  tab = player.tab
  player.drag([4, 2, 4, 5])
  theirs = tab.stored(:local, "progress")
  tab.click("Start over")
  player.drag([4, 6])
  player.click(player.wall(0, 5))
  for step in ["Undo", "Hint"] { tab.click(step) }
  tab.store(:local, "progress", theirs, is_heard: false)
  match each("a tap", "Do it", "Undo", "Redo", "Start over") {
    "a tap" => player.click(player.wall(4, 6))
    button => tab.click(button)
  }

  expect tab.stored(:local, "progress") == theirs
  expect player.status() == "1 cell still needs a number." and tab.is_disabled("Undo")
}

test "two tabs share a fresh foam, and a third leaves its marks alone" {
  set_time_limit(180s)
  (first, second, third) = (play_fresh("suds-7"), play_fresh("suds-7"), play_fresh("suds-1"))
  numbered = play(5)
  first.solve(count: 2)
  third.solve(count: 1)
  numbered.solve(count: 3)
  expect second.status() == "7 cells still need a number." and first.tab.is_enabled("Undo")
  second.tab.click("Start over")
  expect first.status() == "9 cells still need a number." and first.tab.is_disabled("Undo")
  for player in [third, numbered] { player.tab.reload() }
  expect third.status() == "8 cells still need a number."
  expect numbered.status() == "6 cells still need a number."
}

test "a move in a tab which missed a save of its fresh foam doesn't erase that save" {
  player = play_fresh("suds-7")
  player.solve(count: 2)
  theirs = player.tab.stored(:local, "fresh-progress")
  player.tab.click("Start over")
  player.tab.store(:local, "fresh-progress", theirs, is_heard: false)
  player.solve(count: 1)
  expect player.tab.stored(:local, "fresh-progress") == theirs
  expect player.status() == "7 cells still need a number."
}
