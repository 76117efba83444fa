// What the browser keeps between visits, including what earlier versions saved.
import test_tabs { css, open_blank_tab }
import ./playing { Player }
import ./samples { fresh_level }

with test_tabs

test "a half-played fresh foam that an earlier version saved opens, and is saved the same way" {
  text = `{"played":[[{"size":"suds","number":7},{"recipe":{"seed":1000007,"numbers":"1.3...3111....."},"marks":"...............k..p.........","is_solved":false}]],"recent":[{"size":"suds","number":7}]}`
  player = Player { tab: open_blank_tab(), level: fresh_level("suds-7") }
  tab = player.tab
  tab.store(:local, "last-fresh", `"suds-7"`)
  tab.store(:local, "fresh-progress", text)
  tab.visit("/")
  expect player.heading() == "Fresh · Suds 7" and player.status() == "8 cells still need a number."
  expect tab.is_disabled("Undo")
  tab.click("Foams")
  expect tab.texts(css(".fresh .shelf button")) == ["Suds 7"] and tab.is_visible("0 fresh solved")
  for step in ["Close", "Start over"] { tab.click(step) }
  expect player.status() == "9 cells still need a number."
  expect tab.stored(:local, "fresh-progress") != text
  tab.click("Undo")
  expect player.status() == "8 cells still need a number."
  expect tab.stored(:local, "fresh-progress") == text
  expect tab.stored(:local, "last-fresh") == `"suds-7"`
}
