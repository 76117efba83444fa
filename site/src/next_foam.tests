// Where "Next foam" leads. single_digits.tests has it with the box ticked.
import test_tabs { css, wait }
import ./catalog { foam_count }
import ./playing { blowing, play, play_fresh }

with test_tabs

test "solving a foam leads on to the next, which has nothing to undo" {
  player = play(1)
  player.solve()
  expect player.tab.is_visible("That’s 1 of 36 solved.")
  player.tab.click("Next foam")
  expect player.tab.texts(css(".place")) == ["Foam 2 of 36 · First breaths"]
  expect player.tab.address() == "/?foam=2" and player.tab.is_visible("A neighbor counts once")
  expect player.status() == "4 cells still need a number." and player.tab.is_disabled("Undo")
}

test "the last unsolved foam leads on to a fresh Spindrift" {
  player = play(1)
  others = List.filled_by(foam_count - 1, i => "{i + 2}").join(",")
  player.tab.store(:local, "progress", `{"marks":[],"solved":[` + others + `]}`)
  player.solve()
  expect player.tab.has_text(css(".advice"), "That’s all 36 of them")
  player.tab.click("Next foam")
  expect player.heading().starts_with("Fresh · Spindrift ")
}

test "a fresh foam is counted once, apart from the 36, and leads on to another of its size" {
  set_time_limit(180s)
  player = play_fresh("lather-4821")
  tab = player.tab
  tab.set_reduced_motion(true)
  for round in 0..2 {
    if round > 0 { tab.click("Start over") }
    player.solve_by_hints()
    tab.click("Foams")
    expect tab.is_visible("0 of 36 solved") and tab.is_visible("1 fresh solved")
    tab.click("Close")
  }

  tab.click("Next foam")
  expect player.status() == blowing and tab.is_disabled("Undo")
  wait(1s)
  expect player.name_in_address() is some(name) and name.size == :lather and name.number != 4821
  expect player.status().ends_with("cells still need a number.")
}
