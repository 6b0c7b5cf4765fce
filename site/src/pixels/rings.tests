// Tools for finding the ring around the control that has the focus.
import palette
import test_tabs { BoundingBox, BrowserTab, css }
import ../rules/ledger { Docket }
import ../screens/saved { save_dockets }
import ./pictures { in_pixels, least_contrast, open_for_pictures, photograph, picture_in }

fn tab_and_photograph(tab: BrowserTab, subject: Str) {
  tab.press("tab")
  photograph(tab, subject)
}

// Presses Tab, and says whether enough paint changes around the control that it leaves to ring it.
fn loses_ring_at_tab(tab: BrowserTab, box: BoundingBox, subject: Str) -> Bool {
  surround = BoundingBox {
    x: box.x - 8.0,
    y: box.y - 8.0,
    width: box.width + 16.0,
    height: box.height + 16.0,
  }

  focused = picture_in(surround)
  tab_and_photograph(tab, subject)
  left = picture_in(surround)

  var changed = 0
  for at, pixel in focused.pixels {
    if pixel != left.pixels[at] and palette.contrast(pixel, left.pixels[at]) >= least_contrast {
      changed += 1
    }
  }

  thin_ring = in_pixels(2.0 * (box.width + box.height)) * in_pixels(1.0)
  changed >= thin_ring
}

pub fn open_for_tabbing() -> BrowserTab {
  tab = open_for_pictures(1, (1000, 1100))
  save_dockets(tab, [Docket { bill: 1, theory: [:flamingo, :teapot, :archer] }])
  tab.set_reduced_motion(true)
  tab
}

pub fn expect_ring_at_each_stop(tab: BrowserTab, subject: Str) {
  var visited = List<BoundingBox>(), unseen = List<Text>()
  tab_and_photograph(tab, subject)
  loop {
    // After the last control, the focus leaves the page for one press.
    if tab.count(css(":focus")) == 0 { tab_and_photograph(tab, subject) }
    (control, box) = (tab.name_of(css(":focus")), tab.bounding_box(css(":focus")))
    if visited.has(box) { break }

    visited.push(box)
    if not loses_ring_at_tab(tab, box, subject) { unseen.push(control) }
  }

  expect unseen == []
}
