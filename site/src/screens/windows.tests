// Helpers that open a bill in a window of some size, and measure what's in view there.
import test_tabs { BoundingBox, BrowserTab, css, open_blank_tab }

// A width and a height. A tab can't be asked for these.
pub type WindowSize = (Int, Int)

// The smallest window that a whole bill has to fit.
pub const laptop: WindowSize = (1366, 650)

pub const phone: WindowSize = (390, 800)

pub fn open_in_window(
  bill: Int,
  window: WindowSize,
  has_touch: Bool = false,
  pixel_ratio: F64 = 1.0,
) -> BrowserTab {
  tab = open_blank_tab()
  if has_touch { tab.add_touch_screen() }
  tab.resize(window.0, window.1, pixel_ratio)
  tab.visit("/?bill={bill}")
  tab
}

// Whether the signposts are along the bottom, with no leaflet over them.
pub fn shows_signposts(tab: BrowserTab) -> Bool {
  tab.count(css(":root:not(:has(dialog)) .signposts")) > 0
}

// The window, less what the signposts cover. The three questions below all go by this.
fn clear_area(tab: BrowserTab, window: WindowSize) -> BoundingBox {
  whole = BoundingBox { x: 0.0, y: 0.0, width: F64(window.0), height: F64(window.1) }
  if not shows_signposts(tab) { return whole }

  bar = tab.bounding_box(css(".signposts"))
  expect bar.y + bar.height == whole.height
  BoundingBox { ..whole, height: bar.y }
}

// The test fails unless the selector matches just one element.
pub fn is_in_view(tab: BrowserTab, part: Str, window: WindowSize) -> Bool {
  contains(clear_area(tab, window), tab.bounding_box(css(part)))
}

// The test fails unless the selector matches at least one.
pub fn are_in_view(tab: BrowserTab, parts: Str, window: WindowSize) -> Bool {
  area = clear_area(tab, window)
  tab.bounding_boxes(css(parts)).all(box => contains(area, box))
}

// This asks less, for a part that may be taller than the window. The 20 pixels are for its margins.
pub fn is_in_view_or_fills_it(tab: BrowserTab, part: Str, window: WindowSize) -> Bool {
  (area, box) = (clear_area(tab, window), tab.bounding_box(css(part)))
  shown = min(box.y + box.height, area.height) - max(box.y, 0.0)
  contains(area, box) or shown >= area.height - 20.0
}

pub fn contains(outer: BoundingBox, inner: BoundingBox) -> Bool {
  outer.x <= inner.x
    and outer.y <= inner.y
    and inner.x + inner.width <= outer.x + outer.width
    and inner.y + inner.height <= outer.y + outer.height
}

// Whether each of these parts lies inside one of the frames, and so isn't spilled or clipped.
pub fn are_framed(tab: BrowserTab, parts: Str, frames: Str) -> Bool {
  outers = tab.bounding_boxes(css(frames))
  tab.bounding_boxes(css(parts)).all(inner => outers.any(outer => contains(outer, inner)))
}
