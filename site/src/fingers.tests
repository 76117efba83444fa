// More than one finger on the foam. test/pinch.mjs checks that the page zooms.
import random { Rng }
import test_tabs { BrowserTab, css }
import ./catalog { foam_count }
import ./playing { Player, pixel_at, play }
import ./point { Point }

with test_tabs

test "a pinch makes no move in any foam, with either tool" {
  set_time_limit(180s)
  player = play(each(1..=foam_count))
  (tab, foam) = (player.tab, css("#foam"))
  tab.resize(390, 780)
  (middle, unmarked) = (player.pixel(Point {}), player.status())
  for tool in ["Pop", "Keep"] {
    tab.click(tool)
    tab.finger_down(foam, middle.x - 20.0, middle.y)
    tab.finger_down(foam, middle.x + 20.0, middle.y, finger: 2)
    tab.finger_move(foam, middle.x - 100.0, middle.y)
    tab.finger_move(foam, middle.x + 100.0, middle.y, finger: 2)
    for finger in 1..=2 { tab.finger_up(finger: finger) }
    expect player.status() == unmarked and tab.is_disabled("Undo")
    expect tab.stored(:local, "progress") is none
  }
}

fn hold_from_the_3(player: Player) {
  player.finger_down(player.cell(4))
  player.finger_move(player.cell(5))
  expect player.status() == "2 cells still need a number."
}

test "a second finger drops the first one's drag, and a new drag works once both have lifted" {
  player = play(1)
  hold_from_the_3(player)
  player.finger_down(player.wall(4, 6), finger: 2)
  expect player.status() == "3 cells still need a number."
  player.tab.finger_up(finger: 2)
  for cell in [4, 2] { player.finger_move(player.cell(cell)) }
  player.tab.finger_up()
  expect player.status() == "3 cells still need a number." and player.tab.is_disabled("Undo")
  hold_from_the_3(player)
  player.tab.finger_up()
  expect player.status() == "2 cells still need a number." and player.saved_marks(:popped) == 1
}

test "after a second finger has dropped a drag, Undo waits until both have lifted" {
  player = play(1)
  tab = player.tab
  tab.resize(390, 780)
  player.finger_down(player.wall(4, 2))
  tab.finger_up()
  expect player.status() == "2 cells still need a number."
  player.finger_down(player.cell(4))
  player.finger_move(player.cell(5))
  expect player.status() == "1 cell still needs a number."
  player.finger_down(player.cell(6), finger: 2)
  expect player.status() == "2 cells still need a number."
  for finger in [2, 1] {
    tab.press("ctrl+z")
    expect player.status() == "2 cells still need a number."
    tab.finger_up(finger: finger)
  }

  tab.press("ctrl+z")
  expect player.status() == "3 cells still need a number."
}

test "a finger that only touches the page beside the foam leaves a drag alone" {
  player = play(1)
  hold_from_the_3(player)
  player.tab.finger_down(css(".advice"), 20.0, 20.0, finger: 2)
  for finger in [2, 1] { player.tab.finger_up(finger: finger) }
  expect player.saved_marks(:popped) == 1
}

test "a stray finger leaves the mouse's drag alone" {
  player = play(1)
  player.hold([4, 5])
  player.finger_down(player.wall(4, 6))
  player.tab.finger_up()
  player.tab.pointer_up()
  expect player.status() == "2 cells still need a number." and player.saved_marks(:popped) == 1
}

// Two fingers that slide really zoom the page, and the foam's box is then reported as zoomed,
// though a finger's place isn't. So this takes the foam's width as it was measured before any
// touch.
fn anywhere(width: F64, edit rng: Rng) -> Point {
  pixel_at(Point { x: rng.float() - 0.5, y: rng.float() - 0.5 }, width)
}

fn land(tab: BrowserTab, pixel: Point, finger: Int = 1) {
  tab.finger_down(css("#foam"), pixel.x, pixel.y, finger: finger)
}

fn slide(tab: BrowserTab, pixel: Point, finger: Int = 1) {
  tab.finger_move(css("#foam"), pixel.x, pixel.y, finger: finger)
}

// Fingers land, slide and lift in any order, until none is left on the foam.
fn fumble(tab: BrowserTab, width: F64, take down: List<Int>, edit rng: Rng) {
  while not down.is_empty() {
    finger = rng.between(1, 3)
    if not down.has(finger) {
      if rng.chance(0.5) { continue }
      land(tab, anywhere(width, edit rng), finger: finger)
      down.push(finger)
    } else if rng.chance(0.3) {
      slide(tab, anywhere(width, edit rng), finger: finger)
    } else {
      tab.finger_up(finger: finger)
      down.retain(other => other != finger)
    }
  }
}

// The second finger may miss the foam, and it's a pinch all the same once either of them slides.
type Second = on_the_foam | sliding_beside_it | resting_beside_it

test "no touch with several fingers changes the marks, and one finger plays after each" {
  set_time_limit(180s)
  (second, tool) = (each(Second.all), each("Pop", "Keep"))
  var rng = random.new(Int(second))
  player = play(13)
  (tab, beside) = (player.tab, css("#status"))
  tab.resize(390, 780)
  tab.click(tool)
  width = player.width()
  for _ in 0..6 {
    (saved, status) = (tab.stored(:local, "progress"), player.status())
    land(tab, anywhere(width, edit rng))
    if rng.chance(0.5) { slide(tab, anywhere(width, edit rng)) }
    if second == :on_the_foam {
      land(tab, anywhere(width, edit rng), finger: 2)
      fumble(tab, width, [1, 2], edit rng)
    } else {
      tab.finger_down(beside, 100.0, 10.0, finger: 2)
      if second == :sliding_beside_it {
        tab.finger_move(beside, 100.0, 200.0, finger: 2)
      } else {
        slide(tab, anywhere(width, edit rng))
      }

      for finger in rng.sample([1, 2], 2) { tab.finger_up(finger: finger) }
    }

    expect tab.stored(:local, "progress") == saved and player.status() == status

    // This wall is between two blank cells.
    player.finger_down(player.level.foam.middle(13))
    tab.finger_up()
    expect tab.stored(:local, "progress") != saved
  }
}
