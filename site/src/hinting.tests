// Hints in the page: their words, the star and the rings, and how long they last.
import test_tabs { TestColor }
import ./playing { Player, play }
import ./point { Point }

with test_tabs

fn is_gold(player: Player, place: Point) -> Bool {
  player.color(place) == TestColor { r: 255, g: 224, b: 138, a: 255 }
}

fn gold_cells(player: Player, offset: Point) -> List<Int> {
  player.level.puzzle.cells().filter(cell => is_gold(player, player.cell(cell).plus(offset)))
}

test "a hint stars a cell and rings the reason, and asking again makes the move" {
  player = play(1)
  player.tab.click("Hint")
  expect player.status()
    == "Only one bubble can take the starred cell. Any other would crowd the ringed 1."
  expect gold_cells(player, Point {}) == [2]
  expect gold_cells(player, Point { x: player.level.grain() * 0.35 }) == [1]
  player.tab.click("Do it")
  expect player.status() == "2 cells still need a number." and gold_cells(player, Point {}) == []
}

test "a hint rings the number that would fall short" {
  player = play(3)
  player.tab.click("Hint")
  expect player.status()
    == "Only one bubble can take the starred cell. Any other would leave the ringed 3 short of neighbors."
  expect gold_cells(player, Point {}) == [3]
  expect gold_cells(player, Point { x: player.level.grain() * 0.35 }) == [4]
}

test "a hint points out a mistake first, and goes when the board changes" {
  player = play(1)
  player.drag([0, 5])
  player.tab.click("Hint")
  expect player.status() == "The gold wall is real, but it has been popped."
  expect is_gold(player, player.wall(0, 5))
  player.tab.click("Undo")
  expect player.tab.is_visible("Hint") and not is_gold(player, player.wall(0, 5))
}

test "a refused move leaves the hint in place, and Escape brings its words back" {
  player = play(1)
  words = "Only one bubble can take the starred cell. Any other would crowd the ringed 1."
  player.tab.click("Hint")
  expect player.status() == words
  player.click(player.wall(4, 0))
  expect player.status() == "That wall has to stay: a bubble holds only one number."
  expect gold_cells(player, Point {}) == [2] and player.tab.is_visible("Do it")
  player.tab.press("escape")
  expect player.status() == words
  player.tab.click("Do it")
  expect player.status() == "2 cells still need a number."
}

test "a solved foam gives no hint" {
  player = play(1)
  player.solve_by_hints()
  saved = player.tab.stored(:local, "progress")
  for _ in 0..2 {
    player.tab.press("h")
    expect player.status() == "All 4 bubbles have just the neighbors they wanted."
  }

  expect player.tab.is_disabled("Hint") and player.tab.stored(:local, "progress") == saved
}

test "a hint doesn't outlive its board, in another tab or on another foam" {
  set_time_limit(120s)
  (first, second) = (play(1), play(1))
  first.tab.click("Hint")
  second.drag([4, 2])
  expect first.status() == "2 cells still need a number."
  for step in ["Hint", "Foams", "Foam 2"] { first.tab.click(step) }
  expect first.status() == "4 cells still need a number." and first.tab.is_visible("Hint")
}
