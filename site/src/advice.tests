// The lessons and tips beside the foam.
import test_tabs { BrowserTab, css, open_tab, wait }

with test_tabs

fn tip(tab: BrowserTab) -> Text { tab.texts(css(".advice h2"))[0] }

test "a foam's tip goes by its number" {
  (query, title) = each(
    ("foam=5", "Start with a full number"),
    ("foam=8", "You never have to guess"),
    ("fresh=suds-7", "You never have to guess"),
    ("fresh=suds-1", "Large numbers have to travel"),
  )
  tab = open_tab("/?{query}")
  expect tip(tab) == title
  wait(1s)
  expect tip(tab) == title
}

test "a search has the tip of the name that it starts from, and no count, until its foam is found" {
  set_time_limit(120s)
  tab = open_tab("/?single-digits-from=froth-5")
  expect tip(tab) == "Large numbers have to travel"
    and tab.texts(css(".network header")) == ["Contacts"]
  wait(1s)
  expect tab.is_visible("Fresh · Froth 6") and tip(tab) == "A 1 is wrapped up"
  expect tab.texts(css("#contacts")) == ["7 settled · 26 in the answer"]
}
