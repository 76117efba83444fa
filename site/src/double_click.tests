// Presses that follow a click or a tap in the gallery.
import test_tabs { BrowserTab, css, wait }
import ./playing { Player, play }
import ./point { Point }
import ./catalog

with test_tabs

type Hand = mouse | finger

// `spot` is in pixels from the window's corner, whatever is there.
fn press(tab: BrowserTab, hand: Hand, spot: Point) {
  top = css(if tab.count(css("dialog")) > 0 { "dialog" } else { "html" })
  box = tab.bounding_box(top)
  (x, y) = (spot.x - box.x, spot.y - box.y)
  match hand {
    :mouse => {
      tab.point_at(top, x, y)
      tab.pointer_down()
    }
    :finger => tab.finger_down(top, x, y)
  }
}

fn release(tab: BrowserTab, hand: Hand) {
  if hand == :mouse { tab.pointer_up() } else { tab.finger_up() }
}

fn click(tab: BrowserTab, hand: Hand, spot: Point) {
  press(tab, hand, spot)
  release(tab, hand)
}

fn middle_of(tab: BrowserTab, target: Str) -> Point {
  box = tab.bounding_box(target)
  Point { x: box.x + box.width / 2.0, y: box.y + box.height / 2.0 }
}

// Opens the gallery, clicks the middle of a foam's picture, and says where that was.
fn choose(tab: BrowserTab, hand: Hand, foam: Int) -> Point {
  tab.click("Foams")
  picture = css("[aria-label='Foam {foam}'] canvas")
  tab.hover(picture)
  spot = middle_of(tab, picture)
  click(tab, hand, spot)
  spot
}

fn in_window(player: Player, place: Point) -> Point {
  box = player.tab.bounding_box(css("#foam"))
  player.pixel(place).plus(Point { x: box.x, y: box.y })
}

test "a double click on a picture opens its foam unmarked, and a later click there is a move" {
  player = play(1)
  spot = choose(player.tab, :mouse, 13)
  wait(120ms)
  click(player.tab, :mouse, spot)
  expect player.status() == "14 cells still need a number." and player.tab.is_disabled("Undo")
  wait(1s)
  click(player.tab, :mouse, spot)
  expect player.status() == "The red 1 is crowded: it touches 2 different bubbles."
}

test "a quick click that's far from the picture is a move" {
  player = Player { tab: play(1).tab, level: catalog.load(13) }
  spot = choose(player.tab, :mouse, 13)
  wall = in_window(player, player.level.foam.middle(13))
  expect wall.distance_to(spot) > 30.0
  wait(100ms)
  click(player.tab, :mouse, wall)
  expect player.saved_board(13).marks[13] == :popped and player.saved_marks(:popped) == 1
}
