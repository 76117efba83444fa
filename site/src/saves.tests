// What the browser keeps between visits, including what earlier versions saved.
import test_tabs { css, open_blank_tab, wait }
import ./grids { solved }
import ./playing { Player, play, play_fresh, return_to }
import ./samples { fresh_level }

with test_tabs

test "a half-played fresh foam that an earlier version saved opens, and is saved the same way" {
  text = `{"played":[[{"size":"suds","number":7},{"recipe":{"seed":1000007,"numbers":"1.3...3111....."},"marks":"...............k..p.........","is_solved":false}]],"recent":[{"size":"suds","number":7}]}`
  player = Player { tab: open_blank_tab(), level: fresh_level("suds-7") }
  tab = player.tab
  tab.store(:local, "last-fresh", `"suds-7"`)
  tab.store(:local, "fresh-progress", text)
  tab.visit("/")
  expect player.heading() == "Fresh · Suds 7" and player.status() == "8 cells still need a number."
  expect tab.is_disabled("Undo")
  tab.click("Foams")
  expect tab.texts(css(".fresh .shelf button")) == ["Suds 7"] and tab.is_visible("0 fresh solved")
  for step in ["Close", "Start over"] { tab.click(step) }
  expect player.status() == "9 cells still need a number."
  expect tab.stored(:local, "fresh-progress") != text
  tab.click("Undo")
  expect player.status() == "8 cells still need a number."
  expect tab.stored(:local, "fresh-progress") == text
  expect tab.stored(:local, "last-fresh") == `"suds-7"`
}

test "progress that the first release saved is still read" {
  tab = return_to(1, List.filled(10, "faint") + ["popped", "kept"])
  expect tab.texts(css("#status")) == ["2 cells still need a number."]
  tab.click("Foams")
  expect tab.is_visible("2 of 36 solved") and tab.is_visible("Foam 3, solved")
}

test "a foam whose cells are all taken isn't recorded while its counts are wrong" {
  player = play(1)
  player.drag([4, 2, 4, 6])
  player.drag([0, 5])
  expect player.status() == "2 red bubbles are crowded: they touch too many others."
  player.tab.click("Foams")
  expect player.tab.is_visible("0 of 36 solved")
}

test "a later visit finds the same foam, as it was left" {
  player = play(5)
  player.solve(count: 3)
  player.tab.click("Undo")
  player.tab.visit("/")
  expect player.tab.texts(css(".place")) == ["Foam 5 of 36 · Suds"]
  expect player.status() == "7 cells still need a number."
}

test "progress that can't be read gives a new game" {
  player = play(1)
  player.tab.store(:local, "progress", each("soap", `{"marks":[[1,["burst"]]]}`))
  player.tab.reload()
  player.drag([4, 5])
  player.tab.reload()
  expect player.status() == "2 cells still need a number."
}

test "the game goes on when nothing can be saved" {
  player = play(1)
  player.tab.set_storage_full(true)
  player.solve()
  player.tab.click("Next foam")
  expect player.status() == "4 cells still need a number."
}

test "once the storage is full, moves aren't dropped in favor of the last that was saved" {
  player = play(1)
  player.drag([4, 2])
  player.tab.set_storage_full(true)
  for cell in [5, 6] { player.drag([4, cell]) }
  expect player.tab.is_visible("That’s 1 of 36 solved.")
  player.tab.click("Undo")
  expect player.status() == "1 cell still needs a number."
}

test "a fresh foam's marks are saved, and it's the one to come back to" {
  set_time_limit(120s)
  player = play_fresh("suds-7")
  player.solve(count: 2)
  player.tab.visit("/")
  expect player.heading() == "Fresh · Suds 7" and player.status() == "7 cells still need a number."
  for step in ["Foams", "Foam 3"] { player.tab.click(step) }
  player.tab.visit("/")
  expect player.heading() == "Foam 3 of 36 · First breaths"
}

test "a fresh foam can be played when nothing can be saved, or what's saved can't be read" {
  set_time_limit(120s)
  player = play_fresh("suds-1")
  if each(false, true) {
    player.tab.set_storage_full(true)
  } else {
    for key in ["fresh-progress", "last-fresh"] { player.tab.store(:local, key, "soap") }
  }

  player.solve()
  expect player.status() == "All 6 bubbles have just the neighbors they wanted."
}

test "progress from before fresh foams is kept, and can be played on to a Spindrift" {
  set_time_limit(180s)
  player = play(36)
  tab = player.tab
  tab.set_reduced_motion(true)
  answer = solved(player.level.puzzle)
  walls = List.filled_by(answer.marks.size, wall => wall)
  popped = walls.first_where(
    wall => answer.is_inside_a_bubble(wall)
      and answer.puzzle.is_numbered(answer.puzzle.walls[wall].a)
  )
  marks = walls.map(wall => if wall == popped { `"popped"` } else { `"faint"` })
  earlier = List.filled_by(35, i => "{i + 1}").join(",")
  tab.store(
    :local,
    "progress",
    `{"marks":[[36,[` + marks.join(",") + `]]],"solved":[` + earlier + "]}",
  )
  tab.store(:local, "last-opened", "36")
  tab.visit("/")
  tab.click("Foams")
  expect tab.is_visible("35 of 36 solved")
  tab.click("Close")
  expect player.saved_marks(:popped) == 1 and player.status() == "29 cells still need a number."
  player.solve_by_hints()
  tab.click("Next foam")
  wait(1s)
  expect player.heading().starts_with("Fresh · Spindrift ") and tab.is_enabled("Hint")
}
