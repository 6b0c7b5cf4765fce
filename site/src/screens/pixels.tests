// The other tests read the page's elements, which a style could still fade, recolor or cover. These
// read what Chromium painted. The scripts in test/ run them.
import colors { Color }
import palette
import test_tabs { BoundingBox, BrowserTab, browser_only, css, open_tab, wait }
import ../rules/ledger { Docket }
import ./helpers { open_with_theory, perform, place }
import ./reading { Legend, piece_of, read_legend }

port Screenshots {
  // The high-contrast theme that Chromium was started in, which is "dark" or "light".
  theme() -> Text?

  open(name: Str)

  // Part of the screenshot that's open, as the red, green and blue of each pixel.
  crop(x: Int, y: Int, width: Int, height: Int) -> List<u8>
}

with test_tabs
with Screenshots = process("../../../host/screenshots.mjs")

const pixel_ratio = 2.0

// Fewer pixels than this may be only the blur where two other colors meet.
const speck = 12

data Picture { width: Int, pixels: List<Color> }

fn photograph(tab: BrowserTab, subject: Str) {
  name = "{subject}-{tab.address().cut('=').1 else "poster"}"
  wait(400ms)  // He may be turning around.
  tab.screenshot(name)
  Screenshots.open(name)
}

// The part of the last photograph where this element is.
fn picture_of(tab: BrowserTab, selector: Str) -> Picture {
  picture_in(tab.bounding_box(css(selector)))
}

fn picture_in(box: BoundingBox) -> Picture {
  width = in_pixels(box.width)
  bytes = Screenshots.crop(in_pixels(box.x), in_pixels(box.y), width, in_pixels(box.height))
  Picture { width, pixels: bytes.chunks(3).map(rgb => colors.rgb(rgb[0], rgb[1], rgb[2])) }
}

fn in_pixels(length: F64) -> Int {
  (length * pixel_ratio).round().to_int() else panic("this isn't a length")
}

fn Picture.percent_in(self, color: Color) -> Int {
  100 * Int(@pixels.count(pixel => pixel == color)) / @pixels.size
}

// A crease is its chalk on one side, and that with some white in it on the other.
fn is_chalked(pixel: Color, chalk: Color) -> Bool {
  (seen, pure) = (ink_in(pixel), ink_in(chalk))
  strength = (seen[0] + seen[1] + seen[2]) / (pure[0] + pure[1] + pure[2])
  0.65 < strength < 1.02 and every i in 0..3 { (seen[i] - strength * pure[i]).abs() < 4.0 }
}

fn ink_in(color: Color) -> [F64; 3] {
  [F64(255 - color.red()), F64(255 - color.green()), F64(255 - color.blue())]
}

// How many separate patches of this chalk there are.
fn Picture.pieces_of(self, chalk: Color) -> Int {
  var is_left = @pixels.map(pixel => is_chalked(pixel, chalk)), pieces = 0
  for start in 0..is_left.size {
    if not is_left[start] { continue }

    var waiting: List<Int> = [start], area = 0
    while waiting.pop() is some(at) {
      if not (0 <= at < is_left.size and is_left[at]) { continue }

      is_left[at] = false
      area += 1
      waiting.extend([at - 1, at + 1, at - @width, at + @width])
    }

    if area >= speck { pieces += 1 }
  }

  pieces
}

// The name tags are edged in chalk too, so they're blanked.
fn picture_without_tags(tab: BrowserTab, swatch: Str) -> Picture {
  var picture = picture_of(tab, swatch)
  if tab.count(css("{swatch} .tag")) == 0 { return picture }

  frame = tab.bounding_box(css(swatch))
  for tag in tab.bounding_boxes(css("{swatch} .tag")) {
    (left, top) = (tag.x - frame.x - 2.0, tag.y - frame.y - 2.0)
    for y in in_pixels(top)..in_pixels(top + tag.height + 4.0) {
      for x in in_pixels(left)..in_pixels(left + tag.width + 4.0) {
        picture.pixels[y * picture.width + x] = colors.rgb(255, 255, 255)
      }
    }
  }

  picture
}

// The newest crease is in one piece, and each newer crease cuts an older one once more.
fn expect_swatch_painted(tab: BrowserTab, legend: Legend, swatch: Str, panel: Str) {
  drawn = legend.read_marks(tab, swatch, panel)
  picture = picture_without_tags(tab, swatch)
  for index, card in legend.cards {
    pieces = if drawn.creases.find(card.title) is some(layer) {
      drawn.creases.size - layer
    } else {
      0
    }

    expect (panel, card.title, picture.pieces_of(legend.chalks[index]))
      == (panel, card.title, Int(pieces))
  }

  shade = legend.shades.find_where(color => picture.percent_in(color) >= 5)
  expect (panel, shade.map(index => Int(index) + 1)) == (panel, drawn.shade)
}

// His creases are too small to count the pieces of.
fn expect_man_painted(tab: BrowserTab, legend: Legend, man: Str, panel: Str) {
  drawn = legend.read_man(tab, man, panel)
  piece = piece_of(man, panel)
  for index, card in legend.cards {
    layer = drawn.creases.find(card.title) else continue
    crease = picture_of(tab, "{piece} :nth-child({layer + 1} of .crease)")
    expect crease.pixels.count(pixel => is_chalked(pixel, legend.chalks[index])) >= speck
  }

  if drawn.shade is some(shade) {
    expect picture_of(tab, "{piece} .scorch").percent_in(legend.shades[shade - 1]) >= 5
  }
}

// These bills have all ten poses between them, and the darkest scorch and the palest. The last two
// are on a small laptop, and on a phone that's tall enough to need no scrolling.
fn open_each_sample() -> BrowserTab {
  (bill, width, height) = each((5, 1280, 800), (12, 1280, 800), (12, 1366, 650), (4, 360, 3200))
  tab = open_tab("/?bill={bill}")
  tab.resize(width, height, pixel_ratio)
  tab
}

test "each mark of the evidence can be seen, in the color of its card or its shade" {
  browser_only()
  set_time_limit(120s)
  tab = open_each_sample()
  legend = read_legend(tab)
  for panel in tab.texts(css(".glass [role=tab]")) {
    tab.click(panel)
    photograph(tab, "evidence")
    expect_swatch_painted(tab, legend, ".glass .swatch", panel)
    expect_man_painted(tab, legend, ".claimant", panel)
  }

  for index, shade in legend.shades {
    expect picture_of(tab, ".scorch-chart li:nth-child({index + 1})").percent_in(shade) >= 50
  }

  for index, chalk in legend.chalks {
    expect picture_of(tab, ".cards li:nth-child({index + 1})").percent_in(chalk) >= 2
  }
}

test "each difference in a verdict can be seen, on the men and side by side" {
  browser_only()
  set_time_limit(120s)
  tab = open_each_sample()
  legend = read_legend(tab)
  perform(tab)
  expect tab.is_visible("Not the same shirt")
  for panel in tab.texts(css("[role=tab]")) {
    tab.click(panel)
    photograph(tab, "verdict")
    for (man, exhibit) in [(".evidence", "first"), ("#performer", "last")] {
      expect_swatch_painted(tab, legend, ".comparison figure:{exhibit}-of-type .swatch", panel)
      expect_man_painted(tab, legend, man, panel)
    }
  }
}

test "each mark can be seen on the shirt laid flat, and each crossing" {
  browser_only()
  set_time_limit(120s)
  (bill, width, height) = each((17, 1366, 650), (12, 1366, 650), (17, 390, 1200))
  tab = open_tab("/?bill={bill}")
  tab.resize(width, height, pixel_ratio)
  legend = read_legend(tab)
  tab.click("Lay it out flat")
  photograph(tab, "flat")
  for index, panel in tab.texts(css(".tile b")) {
    expect_swatch_painted(tab, legend, ".spread li:nth-child({index + 1}) .swatch", panel)
  }
}

// The label is a dark band along the foot of the sheet.
fn says_there_is_more(tab: BrowserTab) -> Bool {
  photograph(tab, "papers")
  sheet = tab.bounding_box(css(".papers"))
  foot = BoundingBox { ..sheet, y: sheet.y + sheet.height - 20.0, height: 16.0 }
  picture_in(foot).percent_in(colors.rgb(0x2a, 0x17, 0x12)) >= 50
}

test "the papers say when there's more below, and only then" {
  browser_only()
  set_time_limit(120s)
  (bill, has_more) = each((1, false), (12, true), (152, true))
  tab = open_tab("/?bill={bill}")
  tab.resize(1366, 650, pixel_ratio)
  expect says_there_is_more(tab) == has_more
  tab.scroll_by(css(".papers"), 0.0, 1000.0)
  expect not says_there_is_more(tab)
}

test "the stripes reach the bottom of a tall window" {
  browser_only()
  set_time_limit(120s)
  tab = open_tab(each("/?bill=7", "/"))
  tab.resize(1920, 1200, pixel_ratio)
  photograph(tab, "stripes")
  foot = picture_in(BoundingBox { x: 0.0, y: 1198.0, width: 1920.0, height: 2.0 })
  expect foot.percent_in(colors.rgb(0xa8, 0x1c, 0x22)) >= 49
  expect foot.percent_in(colors.rgb(0x99, 0x17, 0x1e)) >= 49
  expect tab.bounding_box(css("html")).height <= 1200.0
}

// WCAG asks this of the sign that a control has the focus.
const least_contrast = 3.0

// The scripts may run at once, so the picture is named for what's on top.
fn tab_and_photograph(tab: BrowserTab) {
  tab.press("tab")
  on_top = ["spread", "worksheet"].first_where(part => tab.count(css(".{part}")) > 0)
  photograph(tab, on_top else "focus")
}

// Presses Tab, and says whether enough paint changes around the control that it leaves to ring it.
fn loses_ring_at_tab(tab: BrowserTab, box: BoundingBox) -> Bool {
  surround = BoundingBox {
    x: box.x - 8.0,
    y: box.y - 8.0,
    width: box.width + 16.0,
    height: box.height + 16.0,
  }

  focused = picture_in(surround)
  tab_and_photograph(tab)
  left = picture_in(surround)

  var changed = 0
  for at, pixel in focused.pixels {
    if pixel != left.pixels[at] and palette.contrast(pixel, left.pixels[at]) >= least_contrast {
      changed += 1
    }
  }

  thin_ring = in_pixels(2.0 * (box.width + box.height)) * in_pixels(1.0)
  changed >= thin_ring
}

fn open_for_tabbing() -> BrowserTab {
  tab = open_with_theory(1, [:flamingo, :teapot, :archer])
  tab.resize(1000, 1100, pixel_ratio)
  tab.set_reduced_motion(true)
  tab
}

fn expect_ring_at_each_stop(tab: BrowserTab) {
  var visited = List<BoundingBox>(), unseen = List<Text>()
  tab_and_photograph(tab)
  loop {
    // After the last control, the focus leaves the page for one press.
    if tab.count(css(":focus")) == 0 { tab_and_photograph(tab) }
    (control, box) = (tab.name_of(css(":focus")), tab.bounding_box(css(":focus")))
    if visited.has(box) { break }

    visited.push(box)
    if not loses_ring_at_tab(tab, box) { unseen.push(control) }
  }

  expect unseen == []
}

test "the focus can be seen wherever Tab takes it, on every screen" {
  browser_only()
  set_time_limit(120s)
  tab = open_for_tabbing()
  match each("poster", "assessment", "right", "wrong", "Book of poses", "Programme") {
    "poster" => tab.visit("/")
    "assessment" => {}
    "right" => perform(tab)
    "wrong" => {
      tab.visit("/?bill=2")
      perform(tab)
    }
    leaflet => tab.click(leaflet)
  }

  expect_ring_at_each_stop(tab)
}

test "so can its ring on the worksheet, among the squares and among the pins" {
  browser_only()
  set_time_limit(120s)
  tab = open_for_tabbing()
  if each(false, true) { helpers.pin(tab, "Archer", "Teapot") } else { tab.click("Worksheet") }
  expect_ring_at_each_stop(tab)
}

test "so can its ring on each panel of the shirt laid flat" {
  browser_only()
  set_time_limit(120s)
  tab = open_for_tabbing()
  tab.click("Lay it out flat")
  expect_ring_at_each_stop(tab)
}

fn photograph_in_theme(tab: BrowserTab) {
  photograph(tab, "contrast")

  // Otherwise these tests would go on passing if Chromium stopped heeding its flags.
  corner = picture_in(BoundingBox { x: 0.0, y: 0.0, width: 1.0, height: 1.0 }).pixels[0]
  if Screenshots.theme() is some(theme) {
    opposite = if theme == "dark" { colors.rgb(255, 255, 255) } else { colors.rgb(0, 0, 0) }
    expect palette.contrast(corner, opposite) > 15.0
  }
}

// Whether more than a speck of the picture stands out from what fills most of it.
fn Picture.has_clear_mark(self) -> Bool {
  backdrop = @pixels.first_where(pixel => @percent_in(pixel) >= 50) else return false
  @pixels.count(pixel => palette.contrast(pixel, backdrop) >= least_contrast) >= speck
}

// The middle of each element, which leaves out its border and its neighbors'.
fn middles_of(tab: BrowserTab, selector: Str) -> List<Picture> {
  tab.bounding_boxes(css(selector)).map(box => picture_in(BoundingBox {
    x: box.x + box.width / 4.0,
    y: box.y + box.height / 4.0,
    width: box.width / 2.0,
    height: box.height / 2.0,
  }))
}

fn are_filled_with(pictures: [Picture], fills: [Color]) -> Bool {
  pictures.size == fills.size
    and every i in 0..fills.size { pictures[i].percent_in(fills[i]) >= 40 }
}

test "in a high-contrast theme, bill 4's crosses and handles show, and its chart and diamonds have their colors" {
  browser_only()
  set_time_limit(120s)
  tab = open_tab("/?bill=4")
  tab.resize(1366, 700, pixel_ratio)
  legend = read_legend(tab)
  tab.click("Worksheet")
  place(tab, "Archer 1")
  photograph_in_theme(tab)
  expect middles_of(tab, ".crossed").count(picture => picture.has_clear_mark()) == 8
  expect middles_of(tab, ".sortable-handle").count(picture => picture.has_clear_mark()) == 5
  expect legend.shades.size == 5
    and are_filled_with(middles_of(tab, ".scorch-chart li"), legend.shades)
  expect are_filled_with(middles_of(tab, ".ruling .pose-name i"), legend.chalks)
}

// On a narrow card the handle lies over the picture, which mustn't be what stands out.
fn Picture.is_gray(self) -> Bool {
  @pixels.all(it => it.red() == it.green() and it.green() == it.blue())
}

test "in a high-contrast theme, so does every such mark, wherever it's drawn" {
  browser_only()
  set_time_limit(120s)
  (bill, width, height) = each((5, 1366, 700), (12, 1366, 650), (12, 390, 3400))
  tab = helpers.open_with_docket(Docket { bill, is_settled: true })
  tab.resize(width, height, pixel_ratio)
  legend = read_legend(tab)
  tab.click("Worksheet")
  place(tab, "{legend.cards[0].title} 1")
  photograph_in_theme(tab)
  expect_crosses_and_diamonds(tab, legend, ".assessment")
  expect are_filled_with(middles_of(tab, ".scorch-chart li"), legend.shades)
  for handle in middles_of(tab, ".sortable-handle") {
    if Screenshots.theme() is not none { expect handle.has_clear_mark() and handle.is_gray() }
  }

  tab.click("Report")
  photograph_in_theme(tab)
  expect_crosses_and_diamonds(tab, legend, ".report li:nth-child(2)")
}

fn expect_crosses_and_diamonds(tab: BrowserTab, legend: Legend, inside: Str) {
  expect middles_of(tab, "{inside} .crossed").all(picture => picture.has_clear_mark())
  chalks = tab.texts(css("{inside} .pose-name")).map(title => {
    legend.chalks[legend.cards.find_where(card => card.title == title) else panic("it has no card")]
  })

  expect are_filled_with(middles_of(tab, "{inside} .pose-name i"), chalks)
}
