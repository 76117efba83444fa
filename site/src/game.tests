import test_tabs { BrowserTab, css, open_blank_tab, open_tab }
import ./catalog { foam_count }
import ./grids { solved }
import ./playing { play }

with test_tabs

test "solving a foam leads on to the next, which has nothing to undo" {
  player = play(1)
  player.solve()
  expect player.tab.is_visible("That’s 1 of 36 solved.")
  player.tab.click("Next foam")
  expect player.tab.texts(css(".place")) == ["Foam 2 of 36 · First breaths"]
  expect player.tab.address() == "/?foam=2" and player.tab.is_visible("A neighbor counts once")
  expect player.status() == "4 cells still need a number." and player.tab.is_disabled("Undo")
}

test "a foam whose cells are all taken isn't recorded while its counts are wrong" {
  player = play(1)
  player.drag([4, 2, 4, 6])
  player.drag([0, 5])
  expect player.status() == "2 red bubbles are crowded: they touch too many others."
  player.tab.click("Foams")
  expect player.tab.is_visible("0 of 36 solved")
}

// Opens a foam in a browser that has saved these marks for it, as the first release wrote them.
fn return_to(foam: Int, marks: [Text]) -> BrowserTab {
  quoted = marks.map(mark => "\"{mark}\"").join(",")
  tab = open_blank_tab()
  tab.store(:local, "progress", `{"marks":[[` + "{foam},[{quoted}]" + `]],"solved":[2,3]}`)
  tab.visit("/?foam={foam}")
  tab
}

test "progress that the first release saved is still read" {
  tab = return_to(1, List.filled(10, "faint") + ["popped", "kept"])
  expect tab.texts(css("#status")) == ["2 cells still need a number."]
  tab.click("Foams")
  expect tab.is_visible("2 of 36 solved") and tab.is_visible("Foam 3, solved")
}

// The other tests of the catalog run as native code, whose sines may not be quite a browser's.
test "the page accepts each foam's answer, so it lays out the foams that were tested" {
  set_time_limit(120s)
  foam = each(1..=foam_count)
  answer = solved(catalog.load(foam).puzzle)
  tab = return_to(foam, answer.marks.map(mark => "{mark.name}"))
  bubbles = answer.puzzle.numbered_cells().size
  expect tab.texts(css("#status")) == ["All {bubbles} bubbles have just the neighbors they wanted."]
}

test "a later visit finds the same foam, as it was left" {
  player = play(5)
  player.solve(count: 3)
  player.tab.click("Undo")
  player.tab.visit("/")
  expect player.tab.texts(css(".place")) == ["Foam 5 of 36 · Suds"]
  expect player.status() == "7 cells still need a number."
}

test "a foam that was only opened is the one to come back to, unless a link names another" {
  tab = play(1).tab
  for step in ["Foams", "Foam 21"] { tab.click(step) }
  tab.visit("/")
  expect tab.texts(css(".place")) == ["Foam 21 of 36 · Froth"]
  tab.visit("/?foam=20")
  expect tab.texts(css(".place")) == ["Foam 20 of 36 · Lather"]
}

test "the last unsolved foam leads on to a fresh Spindrift" {
  player = play(1)
  others = List.filled_by(foam_count - 1, i => "{i + 2}").join(",")
  player.tab.store(:local, "progress", `{"marks":[],"solved":[` + others + `]}`)
  player.solve()
  expect player.tab.has_text(css(".advice"), "That’s all 36 of them")
  player.tab.click("Next foam")
  expect player.heading().starts_with("Fresh · Spindrift ")
}

test "progress that can't be read gives a new game" {
  player = play(1)
  player.tab.store(:local, "progress", each("soap", `{"marks":[[1,["burst"]]]}`))
  player.tab.reload()
  player.drag([4, 5])
  player.tab.reload()
  expect player.status() == "2 cells still need a number."
}

test "a hint doesn't outlive its board, in another tab or on another foam" {
  set_time_limit(120s)
  (first, second) = (play(1), play(1))
  first.tab.click("Hint")
  second.drag([4, 2])
  expect first.status() == "2 cells still need a number."
  for step in ["Hint", "Foams", "Foam 2"] { first.tab.click(step) }
  expect first.status() == "4 cells still need a number." and first.tab.is_visible("Hint")
}

test "an address that names no foam opens the first" {
  tab = open_tab("/?foam={each("0", "37", "soap")}")
  expect tab.texts(css(".place")) == ["Foam 1 of 36 · First breaths"]
}

test "two tabs share a foam, and neither a drag nor Undo in one erases the other's move" {
  set_time_limit(120s)
  (first, second) = (play(1), play(1))
  first.drag([4, 2])
  first.hold([4, 5])
  second.drag([4, 6])
  first.tab.pointer_up()
  expect first.status() == "1 cell still needs a number." and first.tab.is_disabled("Undo")
  second.drag([4, 5])
  expect first.tab.is_visible("Next foam")
}

test "playing another foam in another tab leaves this one's Undo alone" {
  (first, second) = (play(1), play(2))
  first.drag([4, 2])
  second.solve(count: 1)
  expect first.status() == "2 cells still need a number." and first.tab.is_enabled("Undo")
}

test "a move stays on the board though this tab missed another's save" {
  player = play(1)
  player.tab.store(:local, "progress", `{"marks":[],"solved":[7]}`, is_heard: false)
  player.drag([4, 5])
  expect player.status() == "2 cells still need a number." and player.tab.is_enabled("Undo")
}

test "nothing that's done in a tab which missed a save erases that save" {
  set_time_limit(120s)
  player = play(1)
  tab = player.tab
  player.drag([4, 2, 4, 5])
  theirs = tab.stored(:local, "progress")
  tab.click("Start over")
  player.drag([4, 6])
  player.click(player.wall(0, 5))
  for step in ["Undo", "Hint"] { tab.click(step) }
  tab.store(:local, "progress", theirs, is_heard: false)
  match each("a tap", "Do it", "Undo", "Redo", "Start over") {
    "a tap" => player.click(player.wall(4, 6))
    button => tab.click(button)
  }

  expect tab.stored(:local, "progress") == theirs
  expect player.status() == "1 cell still needs a number." and tab.is_disabled("Undo")
}

test "the game goes on when nothing can be saved" {
  player = play(1)
  player.tab.set_storage_full(true)
  player.solve()
  player.tab.click("Next foam")
  expect player.status() == "4 cells still need a number."
}

test "once the storage is full, moves aren't dropped in favor of the last that was saved" {
  player = play(1)
  player.drag([4, 2])
  player.tab.set_storage_full(true)
  for cell in [5, 6] { player.drag([4, cell]) }
  expect player.tab.is_visible("That’s 1 of 36 solved.")
  player.tab.click("Undo")
  expect player.status() == "1 cell still needs a number."
}
