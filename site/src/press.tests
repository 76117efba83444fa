// Taps and drags with each tool. test/mouse_buttons.mjs tries each of the mouse's buttons.
import test_tabs { css }
import ./playing { play }

with test_tabs

test "a winning drag that runs on into another number is still a win" {
  player = play(1)
  player.drag([4, 2, 4, 5, 4, 6, 0])
  expect player.status() == "All 4 bubbles have just the neighbors they wanted."
}

test "a wall between two numbers won't pop" {
  player = play(1)
  player.click(player.wall(0, 4))
  expect player.status() == "That wall has to stay: a bubble holds only one number."
  expect player.tab.is_disabled("Undo")
}

test "a kept wall is drawn solid, and stops a drag" {
  player = play(1)
  expect player.color(player.wall(4, 5)).a < 200
  player.tab.click("Keep")
  player.click(player.wall(4, 5))
  player.tab.click("Pop")
  player.point_at(player.wall(4, 6))
  player.tab.right_click(css("#foam"))
  player.drag([4, 5, 4, 6, 4, 2])
  expect player.status() == "2 cells still need a number."
  expect player.color(player.wall(4, 5)).a == 255 and player.color(player.wall(4, 6)).a == 255
}

test "Keep can be dragged along a wall or across its middle, as the rules say" {
  player = play(1)
  player.tab.click("How to play")
  expect player.tab.has_text(css("dialog"), "drag Keep along walls, or across their middles.")
  for step in ["Close", "Keep"] { player.tab.click(step) }
  across = player.pixel(player.cell(5)).minus(player.pixel(player.cell(4)))
  player.swipe(player.wall(4, 5), each(across, across.turned().times(0.5)))
  expect player.saved_marks(:kept) == 1 and player.color(player.wall(4, 5)).a == 255
}

test "a short drag across a kept wall doesn't pop it" {
  player = play(1)
  player.tab.click("Keep")
  player.click(player.wall(4, 5))
  player.tab.click("Pop")
  across = player.cell(5).minus(player.cell(4))
  player.swipe(player.wall(4, 5), across.times(35.0 / across.length()))
  expect player.status() == "3 cells still need a number."
}

test "whatever size the cells are on the screen, a drag spares a kept wall and a shaky tap pops it" {
  set_time_limit(120s)
  player = play(each(1, 13, 29))
  (width, height) = each((390, 800), (1920, 1080))
  player.tab.resize(width, height)
  puzzle = player.level.puzzle
  wall = puzzle.walls.first_where(it => puzzle.is_numbered(it.a) and not puzzle.is_numbered(it.b))
    else panic("every foam has a blank cell beside a number")
  place = player.wall(wall.a, wall.b)
  player.tab.click("Keep")
  player.click(place)
  player.tab.click("Pop")
  for (degrees, pixels) in [(0.0, 18.0), (120.0, 26.0), (240.0, 38.0)] {
    player.swipe(place, Point.at_angle(degrees.to_radians(), pixels))
    expect player.saved_marks(:kept) == 1
  }

  player.tab.click("Start over")
  player.tab.click("Keep")
  player.swipe(place, Point { x: 4.0, y: 4.0 })
  expect player.saved_marks(:kept) == 1
  player.tab.click("Pop")
  player.swipe(place, Point { x: 4.0, y: 4.0 })
  expect player.saved_marks(:kept) == 0 and player.saved_marks(:popped) == 1
}

test "Shift gives the other tool" {
  player = play(1)
  player.tab.key_down("shift")
  player.click(player.wall(4, 5))
  expect player.status() == "3 cells still need a number." and player.tab.is_enabled("Undo")
  player.tab.click("Keep")
  player.click(player.wall(4, 6))
  expect player.status() == "2 cells still need a number."
}

test "a drag can't go round a kept wall, and says why" {
  player = play(2)
  player.tab.click("Keep")
  player.click(player.wall(7, 8))
  player.tab.click("Pop")
  player.drag([7, 3, 8])
  expect player.status() == "A kept wall can't have the same bubble on both sides."
  player.tab.reload()
  expect player.status() == "3 cells still need a number."
}
