// test/focus-pixels.sh runs this file.
import test_tabs { browser_only }
import ../screens/helpers { perform }
import ./pictures { Screenshots }
import ./rings { expect_ring_at_each_stop, open_for_tabbing }

with test_tabs
with Screenshots = process("../../../host/screenshots.mjs")

test "the focus can be seen at each Tab stop of the poster, a bill, a verdict and two leaflets" {
  browser_only()
  set_time_limit(120s)
  tab = open_for_tabbing()
  match each("poster", "assessment", "right", "wrong", "Book of poses", "Programme") {
    "poster" => tab.visit("/")
    "assessment" => {}
    "right" => perform(tab)
    "wrong" => {
      tab.visit("/?bill=2")
      perform(tab)
    }
    leaflet => tab.click(leaflet)
  }

  expect_ring_at_each_stop(tab, "focus")
}
