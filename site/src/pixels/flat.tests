// test/flat-pixels.sh runs this file.
import test_tabs { browser_only, css }
import ../screens/reading { read_legend }
import ../screens/windows { laptop }
import ./marks { expect_swatch_painted }
import ./pictures { Screenshots, open_for_pictures, photograph }
import ./rings { expect_ring_at_each_stop, open_for_tabbing }

with test_tabs
with Screenshots = process("../../../host/screenshots.mjs")

test "each mark can be seen on the shirt laid flat, and each crossing" {
  browser_only()
  set_time_limit(120s)
  (bill, window) = each((17, laptop), (12, laptop), (17, (390, 1200)))
  tab = open_for_pictures(bill, window)
  legend = read_legend(tab)
  tab.click("Lay it out flat")
  photograph(tab, "flat")
  for index, panel in tab.texts(css(".tile b")) {
    expect_swatch_painted(tab, legend, ".spread li:nth-child({index + 1}) .swatch", panel)
  }
}

test "the focus can be seen on each panel of the shirt laid flat" {
  browser_only()
  set_time_limit(120s)
  tab = open_for_tabbing()
  tab.click("Lay it out flat")
  expect_ring_at_each_stop(tab, "flat")
}
