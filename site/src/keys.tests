import test_tabs { css }
import ./playing { Player, play }
import ./point { Point }

with test_tabs

test "walls can be chosen, popped and kept from the keyboard" {
  player = play(1)
  player.tab.press("p")
  expect player.tab.is_disabled("Undo")
  for key in ["up", "k"] { player.tab.press(key) }
  expect player.tab.is_enabled("Start over")
  player.tab.press("ctrl+z")
  expect player.tab.is_disabled("Start over")
  player.point_at(player.wall(4, 5))
  player.tab.press("p")
  expect player.status() == "2 cells still need a number."
}

test "each arrow goes its own way, K keeps the wall there, and Ctrl+Shift+Z redoes that" {
  (key, x, y) =
    each(("left", -1.0, 0.0), ("right", 1.0, 0.0), ("up", 0.0, -1.0), ("down", 0.0, 1.0))
  player = play(1)
  start = player.wall(4, 5)
  player.point_at(start)
  for pressed in [key, "k", "ctrl+z", "ctrl+shift+z"] { player.tab.press(pressed) }
  middles = player.level.puzzle.walls.map(wall => player.wall(wall.a, wall.b))
  kept = middles.filter(place => player.color(place).a == 255)
  expect kept is [place] and place.minus(start).dot(Point { x, y }) > 0.7 * place.distance_to(start)
}

test "keys do nothing to the foam while the rules are open" {
  player = play(1)
  player.tab.click("How to play")
  expect player.tab.has_text(css("dialog"), "Meeting at a point never counts.")
  for key in ["h", "h", "escape"] { player.tab.press(key) }
  expect player.status() == "3 cells still need a number."
  for key in ["h", "h"] { player.tab.press(key) }
  expect player.status() == "2 cells still need a number."
}

test "holding the hint key gives just one hint" {
  player = play(1)
  player.tab.key_down("h")
  for _ in 0..3 { player.tab.key_repeat("h") }
  expect player.tab.is_visible("Do it") and player.tab.is_disabled("Undo")
}
