// Presses that are dropped before they end: by the browser, Escape, Undo or Redo.
import test_tabs { css }
import ./playing { Player, play }

with test_tabs

test "an interrupted touch changes nothing" {
  player = play(1)
  (tab, foam) = (player.tab, css("#foam"))
  (from, to) = (player.pixel(player.cell(4)), player.pixel(player.cell(5)))
  tab.finger_down(foam, from.x, from.y)
  tab.finger_move(foam, to.x, to.y)
  expect player.status() == "2 cells still need a number."
  tab.cancel_touch()
  expect player.status() == "3 cells still need a number." and tab.is_disabled("Undo")
  player.drag([4, 5])
  expect player.status() == "2 cells still need a number."
}

test "Escape or Undo in the middle of a drag drops it" {
  player = play(1)
  player.hold([4, 5])
  player.tab.press(each("escape", "ctrl+z"))
  player.point_at(player.cell(6))
  player.tab.pointer_up()
  expect player.status() == "3 cells still need a number."
}

test "Undo in the middle of a drag spares the move before" {
  player = play(1)
  player.drag([4, 2])
  player.hold([4, 5])
  player.tab.press("ctrl+z")
  player.tab.pointer_up()
  expect player.status() == "2 cells still need a number." and player.tab.is_disabled("Redo")
  player.tab.press("ctrl+z")
  expect player.status() == "3 cells still need a number."
}

test "Redo in the middle of a drag redoes nothing" {
  player = play(1)
  for cell in [2, 5] { player.drag([4, cell]) }
  player.tab.click("Undo")
  player.hold([4, 6])
  player.tab.press("ctrl+shift+z")
  player.tab.pointer_up()
  expect player.status() == "2 cells still need a number."
  player.tab.click("Redo")
  expect player.status() == "1 cell still needs a number."
}

type Press = on_a_wall | pop_drag | keep_drag | refused_drag | escaped_drag | finger

fn begin_press(player: Player, press: Press) {
  player.tab.click(if press == :keep_drag { "Keep" } else { "Pop" })
  match press {
    :on_a_wall => {
      player.point_at(player.wall(4, 6))
      player.tab.pointer_down()
    }
    :pop_drag | :keep_drag | :escaped_drag => player.hold([4, 6])
    :refused_drag => player.hold([4, 6, 0])
    :finger => {
      place = player.pixel(player.wall(4, 6))
      player.tab.finger_down(css("#foam"), place.x, place.y)
    }
  }

  if press == :escaped_drag { player.tab.press("escape") }
}

test "however often Undo and Redo come during a press, they drop it and change no finished move" {
  set_time_limit(120s)
  press = each(Press.all)
  player = play(1)
  tab = player.tab
  for cell in [2, 5] { player.drag([4, cell]) }
  tab.click("Undo")
  finished = tab.stored(:local, "progress")
  undo = ("Undo", "ctrl+z")
  redo = ("Redo", "ctrl+shift+z")
  for pair in [[undo, undo], [undo, redo], [redo, undo], [redo, redo]] {
    begin_press(player, press)
    for (button, key) in pair {
      // A finger leaves the mouse free for the buttons.
      if press == :finger { tab.click(button) } else { tab.press(key) }
      expect player.status() == "2 cells still need a number."
    }

    if press == :finger { tab.finger_up() } else { tab.pointer_up() }
    expect tab.stored(:local, "progress") == finished
  }

  // Both work again once the press is over, and have lost nothing.
  tab.click("Redo")
  expect player.status() == "1 cell still needs a number." and tab.is_disabled("Redo")
  for _ in 0..2 { tab.click("Undo") }
  expect player.status() == "3 cells still need a number." and tab.is_disabled("Undo")
}

test "Undo works again after a touch that ended while a dialog was open, or was interrupted" {
  player = play(1)
  player.drag([4, 2])
  begin_press(player, :finger)
  player.tab.click("How to play")
  is_interrupted = each(false, true)
  if is_interrupted { player.tab.cancel_touch() } else { player.tab.finger_up() }
  for step in ["Close", "Undo"] { player.tab.click(step) }
  expect player.saved_marks(:popped) == (if is_interrupted { 0 } else { 1 })
}
