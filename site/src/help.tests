import test_tabs { css }
import ./playing { play }

with test_tabs

test "How to play mentions fresh foams" {
  tab = play(1).tab
  tab.click("How to play")
  expect tab.has_text(css("dialog"), "as many fresh foams as you like")
}

test "How to play mentions the box" {
  tab = play(1).tab
  tab.click("How to play")
  expect tab.has_text(css("dialog"), "Tick Single digits only")
}
