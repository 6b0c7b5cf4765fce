// Tools for reading what Chromium painted. The tests in screens/ read the page's elements, which a
// style could still fade, recolor or cover.
//
// The tests in this folder start a program to decode their screenshots, so a plain `stet test`
// leaves them out. Those in NAME.tests are all run by test/NAME-pixels.sh, and
// test/none-left-out.sh fails if a file has no such script.
import colors { Color }
import test_tabs { BoundingBox, BrowserTab, css, wait }
import ../screens/windows { WindowSize, open_in_window }

pub port Screenshots {
  // The high-contrast theme that Chromium was started in, which is "dark" or "light".
  theme() -> Text?

  open(name: Str)

  // Part of the screenshot that's open, as the red, green and blue of each pixel.
  crop(x: Int, y: Int, width: Int, height: Int) -> List<u8>
}

pub const pixel_ratio = 2.0

// Fewer pixels than this may be only the blur where two other colors meet.
pub const speck = 12

// WCAG asks this of a control's marks, and of the sign that it has the focus.
pub const least_contrast = 3.0

pub data Picture { width: Int, pixels: List<Color> }

pub fn open_for_pictures(bill: Int, window: WindowSize) -> BrowserTab {
  open_in_window(bill, window, pixel_ratio: pixel_ratio)
}

// The scripts run side by side, so each gives its own `subject`, which names the screenshot's file.
pub fn photograph(tab: BrowserTab, subject: Str) {
  name = "{subject}-{tab.address().cut('=').1 else "poster"}"
  wait(400ms)  // He may be turning around.
  tab.screenshot(name)
  Screenshots.open(name)
}

// The part of the last photograph where this element is.
pub fn picture_of(tab: BrowserTab, selector: Str) -> Picture {
  picture_in(tab.bounding_box(css(selector)))
}

pub fn picture_in(box: BoundingBox) -> Picture {
  width = in_pixels(box.width)
  bytes = Screenshots.crop(in_pixels(box.x), in_pixels(box.y), width, in_pixels(box.height))
  Picture { width, pixels: bytes.chunks(3).map(rgb => colors.rgb(rgb[0], rgb[1], rgb[2])) }
}

pub fn in_pixels(length: F64) -> Int {
  (length * pixel_ratio).round().to_int() else panic("this isn't a length")
}

pub fn Picture.percent_in(self, color: Color) -> Int {
  100 * Int(@pixels.count(pixel => pixel == color)) / @pixels.size
}
