// test/worksheet-pixels.sh runs this file.
import test_tabs { browser_only }
import ../screens/helpers { pin }
import ./pictures { Screenshots }
import ./rings { expect_ring_at_each_stop, open_for_tabbing }

with test_tabs
with Screenshots = process("../../../host/screenshots.mjs")

test "the focus can be seen at each Tab stop of the worksheet, among the squares and the pins" {
  browser_only()
  set_time_limit(120s)
  tab = open_for_tabbing()
  if each(false, true) { pin(tab, "Archer", "Teapot") } else { tab.click("Worksheet") }
  expect_ring_at_each_stop(tab, "worksheet")
}
