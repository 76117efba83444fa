// catalog.tests runs as native code, whose sines may not be quite a browser's.
import test_tabs { css }
import ./catalog { foam_count }
import ./grids { solved }
import ./playing { return_to }

with test_tabs

test "the page accepts each foam's answer, so it lays out the foams that were tested" {
  set_time_limit(120s)
  foam = each(1..=foam_count)
  answer = solved(catalog.load(foam).puzzle)
  tab = return_to(foam, answer.marks.map(mark => "{mark.name}"))
  bubbles = answer.puzzle.numbered_cells().size
  expect tab.texts(css("#status")) == ["All {bubbles} bubbles have just the neighbors they wanted."]
}
