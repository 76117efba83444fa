import test_tabs
import ./playing

type Listener {}

Listener is Speaker {
  fn play(self, _pitch: F64, _delay: F64, _seconds: F64) {}
}

with test_tabs, Speaker = Listener {}

test "solving a foam plays no note with the sound off, and a pop plays one once it's on again" {
  player = playing.play(1)
  player.tab.click("Sound")
  player.solve()
  expect player.tab.is_visible("Next foam") and Speaker.play.calls.size == 0
  for step in ["Sound", "Start over"] { player.tab.click(step) }
  player.click(player.wall(4, 5))
  expect Speaker.play.calls.size == 1
}

test "a drag, a key, a hint and a win all sound just while the sound is on, even after a reload" {
  set_time_limit(120s)
  is_heard = each(false, true)
  player = playing.play(1)
  if not is_heard { player.tab.click("Sound") }
  player.tab.reload()
  player.drag([4, 2])
  player.point_at(player.wall(4, 5))
  for key in ["p", "h", "h"] { player.tab.press(key) }

  // That's three pops, and the fanfare's six notes.
  expect player.tab.is_visible("Next foam")
  expect Speaker.play.calls.size == (if is_heard { 9 } else { 0 })
}

test "the sound stays off once it's turned off" {
  tab = playing.play(1).tab
  expect tab.attribute("Sound", "aria-pressed") == "true"
  tab.click("Sound")
  tab.reload()
  expect tab.attribute("Sound", "aria-pressed") == "false"
}
