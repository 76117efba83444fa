// Where things are in the window. The simulated browser has no layout, so these run in Chromium.
import test_tabs { BoundingBox, BrowserTab, css }
import ./playing { play }

with test_tabs

// The foam, its status line and each of the six buttons under it.
fn stage_boxes(tab: BrowserTab) -> List<BoundingBox> {
  boxes = tab.bounding_boxes(css("#foam, #status, .toolbar button"))
  expect boxes.size == 8
  boxes
}

fn expect_in_view(boxes: [BoundingBox], width: Int, height: Int) {
  for i, box in boxes {
    expect box.x >= 0.0 and box.x + box.width <= F64(width)
    expect box.y >= 0.0 and box.y + box.height <= F64(height)
    expect not boxes[..i].any(other => other.overlaps(box))
  }
}

fn foam_width(tab: BrowserTab) -> F64 { tab.bounding_box(css("#foam")).width }

test "a phone shows the largest foam at its full width, with its status and buttons" {
  player = play(36)
  player.tab.resize(390, 664)
  expect foam_width(player.tab) >= 366.0 and player.status() == "30 cells still need a number."
  expect_in_view(stage_boxes(player.tab), 390, 664)
}

test "a small phone shows the foam with its buttons, and a hint doesn't move them" {
  (width, height) = each((375, 553), (360, 640), (667, 375))
  tab = play(22).tab
  tab.resize(width, height)
  boxes = stage_boxes(tab)
  expect foam_width(tab) >= 250.0
  expect_in_view(boxes, width, height)
  tab.click("Hint")
  expect tab.is_visible("Do it") and stage_boxes(tab) == boxes
}

test "a phone shows a lesson's words with its foam and buttons, and then Next foam" {
  set_time_limit(120s)
  player = play(each(1..=4))
  tab = player.tab
  tab.resize(390, 664)
  expect_in_view(stage_boxes(tab) + tab.bounding_boxes(css(".advice > *")), 390, 664)
  player.solve()
  expect_in_view(stage_boxes(tab) + [tab.bounding_box("Next foam")], 390, 664)
}
