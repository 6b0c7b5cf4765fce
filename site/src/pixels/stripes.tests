// test/stripes-pixels.sh runs this file.
import colors
import test_tabs { BoundingBox, browser_only, css, open_tab }
import ./pictures { Screenshots, photograph, picture_in, pixel_ratio }

with test_tabs
with Screenshots = process("../../../host/screenshots.mjs")

test "the stripes reach the bottom of a tall window" {
  browser_only()
  set_time_limit(120s)
  tab = open_tab(each("/?bill=7", "/"))
  tab.resize(1920, 1200, pixel_ratio)
  photograph(tab, "stripes")
  foot = picture_in(BoundingBox { x: 0.0, y: 1198.0, width: 1920.0, height: 2.0 })
  expect foot.percent_in(colors.rgb(0xa8, 0x1c, 0x22)) >= 49
  expect foot.percent_in(colors.rgb(0x99, 0x17, 0x1e)) >= 49
  expect tab.bounding_box(css("html")).height <= 1200.0
}
