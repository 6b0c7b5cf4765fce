// test/papers-pixels.sh runs this file.
import colors
import test_tabs { BoundingBox, BrowserTab, browser_only, css }
import ../screens/windows { laptop }
import ./pictures { Screenshots, open_for_pictures, photograph, picture_in }

with test_tabs
with Screenshots = process("../../../host/screenshots.mjs")

// The label is a dark band along the foot of the sheet.
fn says_there_is_more(tab: BrowserTab) -> Bool {
  photograph(tab, "papers")
  sheet = tab.bounding_box(css(".papers"))
  foot = BoundingBox { ..sheet, y: sheet.y + sheet.height - 20.0, height: 16.0 }
  picture_in(foot).percent_in(colors.rgb(0x2a, 0x17, 0x12)) >= 50
}

test "the papers say when there's more below, and only then" {
  browser_only()
  set_time_limit(120s)
  (bill, has_more) = each((1, false), (12, true), (152, true))
  tab = open_for_pictures(bill, laptop)
  expect says_there_is_more(tab) == has_more
  tab.scroll_by(css(".papers"), 0.0, 1000.0)
  expect not says_there_is_more(tab)
}
