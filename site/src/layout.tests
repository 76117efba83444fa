// Where things are in the window. The simulated browser has no layout, so these run in Chromium.
import json
import test_tabs { BoundingBox, BrowserTab, css, open_tab, wait }
import ./board { Board, Mark }
import ./grids { solved }
import ./playing { play, play_fresh }
import ./progress { Progress }

with test_tabs

// The foam, its status line and each of the six buttons under it.
fn stage_boxes(tab: BrowserTab) -> List<BoundingBox> {
  boxes = tab.bounding_boxes(css("#foam, #status, .toolbar button"))
  expect boxes.size == 8
  boxes
}

fn expect_in_view(boxes: [BoundingBox], width: Int, height: Int) {
  for i, box in boxes {
    expect box.x >= 0.0 and box.x + box.width <= F64(width)
    expect box.y >= 0.0 and box.y + box.height <= F64(height)
    expect not boxes[..i].any(other => other.overlaps(box))
  }
}

fn next_foam(tab: BrowserTab) -> List<BoundingBox> {
  if tab.is_visible("Next foam") { [tab.bounding_box("Next foam")] } else { [] }
}

fn foam_width(tab: BrowserTab) -> F64 { tab.bounding_box(css("#foam")).width }

test "a phone shows the largest foam at its full width, with its status and buttons" {
  player = play(36)
  player.tab.resize(390, 664)
  expect foam_width(player.tab) >= 366.0 and player.status() == "30 cells still need a number."
  expect_in_view(stage_boxes(player.tab), 390, 664)
}

test "a small phone shows the foam with its buttons, and a hint doesn't move them" {
  (width, height) = each((375, 553), (360, 640), (667, 375))
  tab = play(22).tab
  tab.resize(width, height)
  boxes = stage_boxes(tab)
  expect foam_width(tab) >= 250.0
  expect_in_view(boxes, width, height)
  tab.click("Hint")
  expect tab.is_visible("Do it") and stage_boxes(tab) == boxes
}

test "a phone shows a lesson's words with its foam and buttons, and then Next foam" {
  set_time_limit(120s)
  player = play(each(1..=4))
  tab = player.tab
  tab.resize(390, 664)
  expect_in_view(stage_boxes(tab) + tab.bounding_boxes(css(".advice > *")), 390, 664)
  player.solve()
  expect_in_view(stage_boxes(tab) + [tab.bounding_box("Next foam")], 390, 664)
}

// Windows of at least 360x550 or 640x360, including those on both sides of each change of layout.
fn windows() -> List<(Int, Int)> {
  widths = [360, 390, 417, 639, 640, 740, 832, 833, 1366]
  heights = [360, 383, 384, 550, 639, 640, 664, 1000]
  widths
    .flat_map(width => heights.map(height => (width, height)))
    .filter(((width, height)) => width >= 640 or height >= 550)
}

// Checks the stage in each of those windows, and returns where its parts were.
fn measure_windows(tab: BrowserTab) -> List<List<BoundingBox>> {
  windows().map(((width, height)) => {
    tab.resize(width, height)
    boxes = stage_boxes(tab) + tab.bounding_boxes(css("main > header button"))
    expect_in_view(boxes + next_foam(tab), width, height)
    expect boxes[0].width >= 250.0 and not tab.overflows_horizontally(css("html"))
    expect tab.bounding_box(css("#status span")).height <= boxes[1].height
    expect not tab.bounding_boxes(css(".panel")).any(panel => boxes.any(box => box.overlaps(panel)))
    boxes
  })
}

// Foam 4 has the longest lesson, and foam 36's first hint is as wordy as any.
test "in every window, the stage is in view and stays put, from the first hint to Next foam" {
  set_time_limit(180s)
  foam = each(4, 36)
  player = play(foam)
  player.tab.set_reduced_motion(true)
  at_start = measure_windows(player.tab)
  player.tab.click("Hint")
  expect measure_windows(player.tab) == at_start
  player.save(foam, solved(player.level.puzzle))
  expect player.tab.is_visible("Next foam") and measure_windows(player.tab) == at_start
}

test "solving a foam moves no button, even with the page scrolled down to the network" {
  set_time_limit(120s)
  foam = each(1, 4, 5)
  player = play(foam)
  tab = player.tab
  tab.resize(360, 800)
  tab.scroll_by(css("html"), 0.0, 1000.0)
  boxes = stage_boxes(tab)
  expect tab.bounding_box(css("h1")).y < 0.0
  player.save(foam, solved(player.level.puzzle))
  expect tab.is_visible("Next foam") and stage_boxes(tab) == boxes
}

test "the network's count moves no button as it grows" {
  set_time_limit(180s)
  player = play(36)
  at_start = measure_windows(player.tab)
  puzzle = player.level.puzzle
  player.save(36, Board.marked(puzzle, List.filled(puzzle.walls.size, Mark.kept)))
  expect player.tab.has_text(css("#contacts"), " to a ?")
    and measure_windows(player.tab) == at_start
}

test "a phone shows the way on from the last of the 36 to a Spindrift" {
  set_time_limit(180s)
  player = play(36)
  tab = player.tab
  tab.resize(390, 664)
  tab.set_reduced_motion(true)
  tab.store(:local, "progress", json.encode(Progress { solved: List.filled_by(35, i => i + 1) }))
  player.solve_by_hints()
  expect_in_view(stage_boxes(tab) + [tab.bounding_box("Next foam")], 390, 664)
  _ = measure_windows(tab)

  tab.resize(390, 664)
  tab.click("Next foam")
  while_blowing = stage_boxes(tab)
  wait(1s)
  expect player.heading().starts_with("Fresh · Spindrift ") and tab.is_enabled("Hint")
  expect stage_boxes(tab) == while_blowing
  expect_in_view(while_blowing, 390, 664)
}

test "in every window, a fresh foam's stage is in view and stays put until Next foam" {
  set_time_limit(180s)
  player = play_fresh("spindrift-999999")
  player.tab.set_reduced_motion(true)
  at_start = measure_windows(player.tab)
  player.solve_by_hints()
  expect player.tab.is_visible("Next foam") and measure_windows(player.tab) == at_start
}

test "the foam and its buttons fit the window" {
  (width, height) = each((320, 700), (390, 800), (900, 700), (1280, 800), (1366, 625))
  player = play(1)
  player.tab.resize(width, height)
  expect not player.tab.overflows_horizontally(css("html"))
  toolbar = player.tab.bounding_box(css(".toolbar"))
  expect toolbar.y + toolbar.height <= F64(height)
}

test "beside the side panels, the foam and its buttons are in view in a window of any height" {
  set_time_limit(120s)
  tab = play(1).tab
  width = each(844, 1366)
  for height in 390..1000 by 85 {
    tab.resize(width, height)
    (foam, toolbar) = (tab.bounding_box(css("#foam")), tab.bounding_box(css(".toolbar")))
    expect foam.y >= 0.0 and foam.height >= 250.0 and toolbar.y + toolbar.height <= F64(height)
  }
}

test "the stage stays put when the foam is found and the heading gains its number" {
  set_time_limit(120s)
  (width, height) = each((360, 550), (640, 360), (1280, 800))
  tab = play(1).tab
  tab.resize(width, height)
  tab.visit("/?single-digits-from=spindrift-888884")
  stage = css("#foam, .toolbar button")
  boxes = tab.bounding_boxes(stage)
  wait(1s)
  expect tab.is_visible("Fresh · Spindrift 888884") and tab.bounding_boxes(stage) == boxes
}

test "finding a foam moves neither the focus nor the page, and leaves a dialog open" {
  tab = open_tab("/?single-digits-from=suds-7")
  tab.resize(360, 550)
  tab.scroll_by(css("html"), 0.0, 100.0)
  is_helping = each(false, true)
  if is_helping { tab.click("How to play") } else { tab.focus("Keep") }
  buttons = tab.bounding_boxes(css("button"))
  expect tab.address() == "/?single-digits-from=suds-7"
  wait(1s)
  expect tab.address() == "/?fresh=suds-7" and tab.bounding_boxes(css("button")) == buttons
  expect tab.is_focused(if is_helping { "Close" } else { "Keep" })
}
