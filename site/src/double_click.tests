// Presses that follow a click or a tap in the gallery.
import json
import test_tabs { BrowserTab, css, wait }
import ./playing { Player, play, play_fresh }
import ./point { Point }
import ./progress { Progress }
import ./catalog { foam_count }
import ./grids { scribbled }

with test_tabs

type Hand = mouse | finger

// `spot` is in pixels from the window's corner, whatever is there.
fn press(tab: BrowserTab, hand: Hand, spot: Point) {
  top = css(if tab.count(css("dialog")) > 0 { "dialog" } else { "html" })
  box = tab.bounding_box(top)
  (x, y) = (spot.x - box.x, spot.y - box.y)
  match hand {
    :mouse => {
      tab.point_at(top, x, y)
      tab.pointer_down()
    }
    :finger => tab.finger_down(top, x, y)
  }
}

fn release(tab: BrowserTab, hand: Hand) {
  if hand == :mouse { tab.pointer_up() } else { tab.finger_up() }
}

fn click(tab: BrowserTab, hand: Hand, spot: Point) {
  press(tab, hand, spot)
  release(tab, hand)
}

fn middle_of(tab: BrowserTab, target: Str) -> Point {
  box = tab.bounding_box(target)
  Point { x: box.x + box.width / 2.0, y: box.y + box.height / 2.0 }
}

// Opens the gallery, clicks the middle of a foam's picture, and says where that was.
fn choose(tab: BrowserTab, hand: Hand, foam: Int) -> Point {
  tab.click("Foams")
  picture = css("[aria-label='Foam {foam}'] canvas")
  tab.hover(picture)
  spot = middle_of(tab, picture)
  click(tab, hand, spot)
  spot
}

fn in_window(player: Player, place: Point) -> Point {
  box = player.tab.bounding_box(css("#foam"))
  player.pixel(place).plus(Point { x: box.x, y: box.y })
}

test "a double click on a picture opens its foam unmarked, and a later click there is a move" {
  player = play(1)
  spot = choose(player.tab, :mouse, 13)
  wait(120ms)
  click(player.tab, :mouse, spot)
  expect player.status() == "14 cells still need a number." and player.tab.is_disabled("Undo")
  wait(1s)
  click(player.tab, :mouse, spot)
  expect player.status() == "The red 1 is crowded: it touches 2 different bubbles."
}

test "a quick click that's far from the picture is a move" {
  player = Player { tab: play(1).tab, level: catalog.load(13) }
  spot = choose(player.tab, :mouse, 13)
  wall = in_window(player, player.level.foam.middle(13))
  expect wall.distance_to(spot) > 30.0
  wait(100ms)
  click(player.tab, :mouse, wall)
  expect player.saved_board(13).marks[13] == :popped and player.saved_marks(:popped) == 1
}

test "more clicks or taps on any picture leave its foam's marks as they were" {
  set_time_limit(300s)
  (hand, width, height) = each((Hand.mouse, 1280, 800), (Hand.finger, 390, 780))
  tab = play(1).tab
  tab.resize(width, height)
  if each(false, true) {
    var progress = Progress {}
    for foam in 1..=foam_count {
      puzzle = catalog.load(foam).puzzle
      progress.note(foam, scribbled(puzzle, puzzle.walls.size / 3, foam))
    }

    tab.store(:local, "progress", json.encode(progress))
  }

  saved = tab.stored(:local, "progress")
  for foam in 1..=foam_count {
    spot = choose(tab, hand, foam)
    for gap in [120ms, 280ms] {
      wait(gap)
      click(tab, hand, spot)
    }

    expect tab.address() == "/?foam={foam}" and tab.stored(:local, "progress") == saved
    expect tab.is_disabled("Undo") and tab.is_visible("Hint") and tab.count(css("dialog")) == 0
    expect tab.attribute("Pop", "aria-pressed") == "true"
    wait(200ms)
  }
}

// Foam 13's wall 9 is between two blank cells, and is far enough left to show beside the gallery.
fn wall_beside_gallery(player: Player) -> Point { in_window(player, player.level.foam.middle(9)) }

test "a press does nothing just when it's within half a second and 30 pixels of the closing one" {
  set_time_limit(180s)
  (hand, is_on_foam) = (each(Hand.all), each(true, false))
  player = play(13)
  tab = player.tab
  spot = if is_on_foam { wall_beside_gallery(player) } else { middle_of(tab, "Sound") }
  for gap in [0ms, 480ms, 520ms] {
    for (x, y) in [(0.0, 0.0), (-20.0, 20.0), (0.0, -28.0), (-23.0, -23.0), (0.0, 32.0)] {
      before = (player.saved_marks(:popped), tab.attribute("Sound", "aria-pressed"))
      tab.click("Foams")

      // A click outside the gallery closes it.
      click(tab, hand, spot.plus(Point { x, y }))
      expect tab.count(css("dialog")) == 0
      wait(gap)
      click(tab, hand, spot)
      after = (player.saved_marks(:popped), tab.attribute("Sound", "aria-pressed"))
      expect (after == before) == (gap < 500ms and Point { x, y }.length() <= 30.0)
      wait(600ms)
    }
  }
}

test "a double click on any button that closes the gallery does nothing to what's under it" {
  set_time_limit(120s)
  (hand, button) = (each(Hand.all), each("Close", "Fresh Suds", "Suds 7"))
  player = play_fresh("suds-7")
  tab = player.tab
  player.solve(count: 1)

  // In this window, Close is over Sound, and the others are over the foam.
  tab.resize(390, 780)
  saved = tab.stored(:local, "fresh-progress")
  tab.click("Foams")
  spot = middle_of(tab, button)
  click(tab, hand, spot)
  under = tab.bounding_box(if button == "Close" { "Sound" } else { css("#foam") })
  near = Point {
    x: spot.x.clamp(under.x + 4.0, under.x + under.width - 4.0),
    y: spot.y.clamp(under.y + 4.0, under.y + under.height - 4.0),
  }

  expect near.distance_to(spot) < 30.0
  wait(300ms)
  click(tab, hand, near)
  expect tab.stored(:local, "fresh-progress") == saved and tab.is_focused("Foams")
  expect tab.attribute("Sound", "aria-pressed") == "true"
}

test "a press that comes too soon does nothing, however long it's held or far it's dragged" {
  set_time_limit(120s)
  (hand, is_on_foam) = (each(Hand.all), each(true, false))
  player = play(13)
  tab = player.tab
  spot = if is_on_foam { wall_beside_gallery(player) } else { middle_of(tab, "Sound") }
  tab.click("Foams")
  click(tab, hand, spot)
  press(tab, hand, spot)
  wait(1s)
  if is_on_foam {
    if hand == :mouse { player.point_at(Point {}) } else { player.finger_move(Point {}) }
  }

  release(tab, hand)
  expect tab.is_disabled("Undo") and tab.attribute("Sound", "aria-pressed") == "true"
}

test "a finger that comes too soon is still the first of a pinch" {
  player = play(13)
  player.tab.click("Foams")
  click(player.tab, :finger, wall_beside_gallery(player))
  press(player.tab, :finger, wall_beside_gallery(player))
  player.finger_down(player.level.foam.middle(13), finger: 2)
  for finger in [2, 1] { player.tab.finger_up(finger: finger) }
  expect player.tab.is_disabled("Undo")
}

test "the keys work at once after a double click in the gallery" {
  player = play(1)
  tab = player.tab
  click(tab, :mouse, choose(tab, :mouse, 13))
  for key in ["h", "h"] { tab.press(key) }
  expect player.status() == "13 cells still need a number."
  tab.press_in("Undo", "enter")
  expect player.status() == "14 cells still need a number."
}

test "closing the gallery by a key holds back no press, even just after a click in it" {
  player = play(13)
  tab = player.tab
  tab.click("Foams")
  spot = middle_of(tab, css(".fresh label"))
  click(tab, :mouse, spot)
  if each(true, false) { tab.press("escape") } else { tab.press_in("Foam 13", "enter") }
  press(tab, :mouse, spot)
  player.point_at(Point {})
  tab.pointer_up()
  expect tab.is_enabled("Undo")
}
