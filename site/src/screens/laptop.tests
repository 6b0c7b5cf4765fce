// What can be seen together on a laptop, without scrolling the page.
import test_tabs { BoundingBox, BrowserTab, css, open_tab }

with test_tabs

fn contains(outer: BoundingBox, inner: BoundingBox) -> Bool {
  outer.x <= inner.x
    and outer.y <= inner.y
    and inner.x + inner.width <= outer.x + outer.width
    and inner.y + inner.height <= outer.y + outer.height
}

// Those of the parts that aren't wholly in the window. The masthead shows that it hasn't scrolled.
fn cut_off(tab: BrowserTab, width: Int, height: Int) -> List<Text> {
  window = BoundingBox { x: 0.0, y: 0.0, width: F64(width), height: F64(height) }
  parts: List<Text> = [".masthead", ".man", ".glass", ".theory header button", ".pose-card"]
  parts.filter(part => not tab.bounding_boxes(css(part)).all(box => contains(window, box)))
}

test "at 1366x650, the man, the glass, the buttons and the cards all show, with or without the clerk" {
  set_time_limit(120s)
  tab = open_tab("/?bill={each(1, 12, 14)}")
  tab.resize(1366, 650)
  expect cut_off(tab, 1366, 650) == []
  tab.click("Ask the clerk")
  expect cut_off(tab, 1366, 650) == []
}
