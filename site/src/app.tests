// The first foam is a 3 (cell 4) in a ring of 1s (cells 0, 1 and 3) and blanks, in the order
// 0, 6, 1, 2, 3, 5.
import test_tabs { TestColor, css, wait }
import ./playing { play }
import ./point { Point }

with test_tabs

test "dragging from the 3 through the blank cells solves the first foam" {
  player = play(1)
  expect player.status() == "3 cells still need a number."
  player.drag([4, 2, 4, 5])
  expect player.status() == "1 cell still needs a number."
  player.click(player.wall(4, 6))
  expect player.status() == "All 4 bubbles have just the neighbors they wanted."

  // A stray tap doesn't spoil it.
  player.click(player.cell(6))
  expect player.status() == "All 4 bubbles have just the neighbors they wanted."
}

test "a winning drag that runs on into another number is still a win" {
  player = play(1)
  player.drag([4, 2, 4, 5, 4, 6, 0])
  expect player.status() == "All 4 bubbles have just the neighbors they wanted."
}

test "a crowded bubble is red until the cell is let go" {
  player = play(1)
  player.drag([0, 5])
  expect player.status() == "2 red bubbles are crowded: they touch too many others."
  expect player.red_cells() == [0, 3]
  player.click(player.cell(5))
  expect player.status() == "3 cells still need a number."
  expect player.red_cells() == []
}

test "two blank cells that are kept apart crowd a 1, though either could join its other neighbor" {
  player = play(2)
  extra_dot = player.cell(7).plus(Point { y: player.level.grain() * 0.26 })
  player.tab.click("Keep")
  for (a, b) in [(7, 3), (7, 8)] { player.click(player.wall(a, b)) }
  expect player.status() == "4 cells still need a number." and player.color(extra_dot).a < 255
  player.click(player.wall(3, 8))
  expect player.status() == "The red 1 is crowded: it touches 2 different bubbles."
  expect player.red_cells() == [7]
  expect player.color(extra_dot) == TestColor { r: 255, g: 107, b: 107, a: 255 }
  expect player.tab.texts(css(".network li"))[4] == "A 1 has 2"
}

test "a wall between two numbers won't pop" {
  player = play(1)
  player.click(player.wall(0, 4))
  expect player.status() == "That wall has to stay: a bubble holds only one number."
  expect player.tab.is_disabled("Undo")
}

test "a kept wall is drawn solid, and stops a drag" {
  player = play(1)
  expect player.color(player.wall(4, 5)).a < 200
  player.tab.click("Keep")
  player.click(player.wall(4, 5))
  player.tab.click("Pop")
  player.point_at(player.wall(4, 6))
  player.tab.right_click(css("#foam"))
  player.drag([4, 5, 4, 6, 4, 2])
  expect player.status() == "2 cells still need a number."
  expect player.color(player.wall(4, 5)).a == 255 and player.color(player.wall(4, 6)).a == 255
}

test "Keep can be dragged along a wall or across its middle, as the rules say" {
  player = play(1)
  player.tab.click("How to play")
  expect player.tab.has_text(css("dialog"), "drag Keep along walls, or across their middles.")
  for step in ["Close", "Keep"] { player.tab.click(step) }
  across = player.pixel(player.cell(5)).minus(player.pixel(player.cell(4)))
  player.swipe(player.wall(4, 5), each(across, across.turned().times(0.5)))
  expect player.saved_marks(:kept) == 1 and player.color(player.wall(4, 5)).a == 255
}

test "a short drag across a kept wall doesn't pop it" {
  player = play(1)
  player.tab.click("Keep")
  player.click(player.wall(4, 5))
  player.tab.click("Pop")
  across = player.cell(5).minus(player.cell(4))
  player.swipe(player.wall(4, 5), across.times(35.0 / across.length()))
  expect player.status() == "3 cells still need a number."
}

test "whatever size the cells are on the screen, a drag spares a kept wall and a shaky tap pops it" {
  set_time_limit(120s)
  player = play(each(1, 13, 29))
  (width, height) = each((390, 800), (1920, 1080))
  player.tab.resize(width, height)
  puzzle = player.level.puzzle
  wall = puzzle.walls.first_where(it => puzzle.is_numbered(it.a) and not puzzle.is_numbered(it.b))
    else panic("every foam has a blank cell beside a number")
  place = player.wall(wall.a, wall.b)
  player.tab.click("Keep")
  player.click(place)
  player.tab.click("Pop")
  for (degrees, pixels) in [(0.0, 18.0), (120.0, 26.0), (240.0, 38.0)] {
    player.swipe(place, Point.at_angle(degrees.to_radians(), pixels))
    expect player.saved_marks(:kept) == 1
  }

  player.tab.click("Start over")
  player.tab.click("Keep")
  player.swipe(place, Point { x: 4.0, y: 4.0 })
  expect player.saved_marks(:kept) == 1
  player.tab.click("Pop")
  player.swipe(place, Point { x: 4.0, y: 4.0 })
  expect player.saved_marks(:kept) == 0 and player.saved_marks(:popped) == 1
}

test "Shift gives the other tool" {
  player = play(1)
  player.tab.key_down("shift")
  player.click(player.wall(4, 5))
  expect player.status() == "3 cells still need a number." and player.tab.is_enabled("Undo")
  player.tab.click("Keep")
  player.click(player.wall(4, 6))
  expect player.status() == "2 cells still need a number."
}

test "a drag can't go round a kept wall, and says why" {
  player = play(2)
  player.tab.click("Keep")
  player.click(player.wall(7, 8))
  player.tab.click("Pop")
  player.drag([7, 3, 8])
  expect player.status() == "A kept wall can't have the same bubble on both sides."
  player.tab.reload()
  expect player.status() == "3 cells still need a number."
}

test "a whole drag is one step to undo, and so is starting over" {
  player = play(1)
  player.drag([4, 2, 4, 5])
  player.tab.click("Undo")
  expect player.status() == "3 cells still need a number." and player.tab.is_disabled("Undo")
  player.tab.click("Redo")
  player.tab.click("Start over")
  expect player.status() == "3 cells still need a number."
  player.tab.click("Undo")
  expect player.status() == "1 cell still needs a number."
}

test "an interrupted touch changes nothing" {
  player = play(1)
  (tab, foam) = (player.tab, css("#foam"))
  (from, to) = (player.pixel(player.cell(4)), player.pixel(player.cell(5)))
  tab.finger_down(foam, from.x, from.y)
  tab.finger_move(foam, to.x, to.y)
  expect player.status() == "2 cells still need a number."
  tab.cancel_touch()
  expect player.status() == "3 cells still need a number." and tab.is_disabled("Undo")
  player.drag([4, 5])
  expect player.status() == "2 cells still need a number."
}

test "a finished foam's colors shift, unless the player has asked for less motion" {
  set_time_limit(120s)
  is_still = each(false, true)
  player = play(1)
  player.tab.set_reduced_motion(is_still)
  player.solve()
  wait(5s)
  first = player.color(player.cell(5))
  wait(2s)
  expect first.a > 0 and (player.color(player.cell(5)) == first) == is_still
}

test "a finished foam is drawn rounded out, so its top bubble bulges beyond the cells" {
  set_time_limit(120s)
  player = play(1)
  bulge = Point { x: 0.15, y: -0.95 }
  expect player.level.foam.cell_at(bulge) is none
  player.tab.set_reduced_motion(each(false, true))
  player.solve()
  wait(4s)
  expect player.color(bulge).a > 0
  player.tab.click("Undo")
  expect player.color(bulge).a == 0
}

test "the foam and its buttons fit the window" {
  (width, height) = each((320, 700), (390, 800), (900, 700), (1280, 800), (1366, 625))
  player = play(1)
  player.tab.resize(width, height)
  expect not player.tab.overflows_horizontally(css("html"))
  toolbar = player.tab.bounding_box(css(".toolbar"))
  expect toolbar.y + toolbar.height <= F64(height)
}

test "beside the side panels, the foam and its buttons are in view in a window of any height" {
  set_time_limit(120s)
  tab = play(1).tab
  width = each(844, 1366)
  for height in 390..1000 by 85 {
    tab.resize(width, height)
    (foam, toolbar) = (tab.bounding_box(css("#foam")), tab.bounding_box(css(".toolbar")))
    expect foam.y >= 0.0 and foam.height >= 250.0 and toolbar.y + toolbar.height <= F64(height)
  }
}

test "the sound stays off once it's turned off" {
  tab = play(1).tab
  expect tab.attribute("Sound", "aria-pressed") == "true"
  tab.click("Sound")
  tab.reload()
  expect tab.attribute("Sound", "aria-pressed") == "false"
}

test "the page survives a player who does anything at all" {
  set_time_limit(120s)
  play(5).tab.run_random_steps(40)
}

test "a number has a lit dot for each settled neighbor" {
  player = play(3)
  reach = player.level.grain() * 0.26
  dots = [-90.0, 30.0, 150.0].map(
    degrees => player.cell(6).plus(Point.at_angle(degrees.to_radians(), reach))
  )
  expect dots.map(dot => player.color(dot).a == 255) == [true, true, false]
  player.drag([6, 7])
  expect dots.all(dot => player.color(dot).a == 255)
}
