// test/verdict-pixels.sh runs this file.
import test_tabs { browser_only, css }
import ../screens/helpers { perform }
import ../screens/reading { read_legend }
import ./marks { expect_man_painted, expect_swatch_painted, open_each_sample }
import ./pictures { Screenshots, photograph }

with test_tabs
with Screenshots = process("../../../host/screenshots.mjs")

test "each difference in a verdict can be seen, on the men and side by side" {
  browser_only()
  set_time_limit(120s)
  tab = open_each_sample()
  legend = read_legend(tab)
  perform(tab)
  expect tab.is_visible("Not the same shirt")
  for panel in tab.texts(css("[role=tab]")) {
    tab.click(panel)
    photograph(tab, "verdict")
    for (man, exhibit) in [(".evidence", "first"), ("#performer", "last")] {
      expect_swatch_painted(tab, legend, ".comparison figure:{exhibit}-of-type .swatch", panel)
      expect_man_painted(tab, legend, man, panel)
    }
  }
}
