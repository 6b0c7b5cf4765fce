// test/contrast-pixels.sh runs this file, once in a dark theme and once in a light one.
import colors { Color }
import palette
import test_tabs { BoundingBox, BrowserTab, browser_only, css }
import ../rules/ledger { Docket }
import ../screens/helpers { place }
import ../screens/reading { Legend, read_legend }
import ../screens/saved { save_dockets }
import ../screens/windows { laptop }
import ./pictures {
  Picture, Screenshots, least_contrast, open_for_pictures, photograph, picture_in, speck,
}

with test_tabs
with Screenshots = process("../../../host/screenshots.mjs")

fn photograph_in_theme(tab: BrowserTab) {
  photograph(tab, "contrast")

  // Otherwise these tests would go on passing if Chromium stopped heeding its flags.
  corner = picture_in(BoundingBox { x: 0.0, y: 0.0, width: 1.0, height: 1.0 }).pixels[0]
  if Screenshots.theme() is some(theme) {
    opposite = if theme == "dark" { colors.rgb(255, 255, 255) } else { colors.rgb(0, 0, 0) }
    expect palette.contrast(corner, opposite) > 15.0
  }
}

// Whether more than a speck of the picture stands out from what fills most of it.
fn has_clear_mark(picture: Picture) -> Bool {
  backdrop = picture.pixels.first_where(pixel => picture.percent_in(pixel) >= 50) else return false
  picture.pixels.count(pixel => palette.contrast(pixel, backdrop) >= least_contrast) >= speck
}

// The middle of each element, which leaves out its border and its neighbors'.
fn middles_of(tab: BrowserTab, selector: Str) -> List<Picture> {
  tab.bounding_boxes(css(selector)).map(box => picture_in(BoundingBox {
    x: box.x + box.width / 4.0,
    y: box.y + box.height / 4.0,
    width: box.width / 2.0,
    height: box.height / 2.0,
  }))
}

fn are_filled_with(pictures: [Picture], fills: [Color]) -> Bool {
  pictures.size == fills.size
    and every i in 0..fills.size { pictures[i].percent_in(fills[i]) >= 40 }
}

test "in a high-contrast theme, bill 4's crosses and handles show, and its chart and diamonds have their colors" {
  browser_only()
  set_time_limit(120s)
  tab = open_for_pictures(4, (1366, 700))
  legend = read_legend(tab)
  tab.click("Worksheet")
  place(tab, "Archer 1")
  photograph_in_theme(tab)
  expect middles_of(tab, ".crossed").count(picture => has_clear_mark(picture)) == 8
  expect middles_of(tab, ".sortable-handle").count(picture => has_clear_mark(picture)) == 5
  expect legend.shades.size == 5
    and are_filled_with(middles_of(tab, ".scorch-chart li"), legend.shades)
  expect are_filled_with(middles_of(tab, ".ruling .pose-name i"), legend.chalks)
}

// On a narrow card the handle lies over the picture, which mustn't be what stands out.
fn is_gray(picture: Picture) -> Bool {
  picture.pixels.all(it => it.red() == it.green() and it.green() == it.blue())
}

test "in a high-contrast theme, every cross and handle shows and every shade and diamond has its color, wherever it's drawn" {
  browser_only()
  set_time_limit(120s)
  (bill, window) = each((5, (1366, 700)), (12, laptop), (12, (390, 3400)))
  tab = open_for_pictures(bill, window)
  save_dockets(tab, [Docket { bill, is_settled: true }])
  legend = read_legend(tab)
  tab.click("Worksheet")
  place(tab, "{legend.cards[0].title} 1")
  photograph_in_theme(tab)
  expect_crosses_and_diamonds(tab, legend, ".assessment")
  expect are_filled_with(middles_of(tab, ".scorch-chart li"), legend.shades)
  for handle in middles_of(tab, ".sortable-handle") {
    if Screenshots.theme() is not none { expect has_clear_mark(handle) and is_gray(handle) }
  }

  tab.click("Report")
  photograph_in_theme(tab)
  expect_crosses_and_diamonds(tab, legend, ".report li:nth-child(2)")
}

fn expect_crosses_and_diamonds(tab: BrowserTab, legend: Legend, inside: Str) {
  expect middles_of(tab, "{inside} .crossed").all(picture => has_clear_mark(picture))
  chalks = tab.texts(css("{inside} .pose-name")).map(title => {
    legend.chalks[legend.cards.find_where(card => card.title == title) else panic("it has no card")]
  })

  expect are_filled_with(middles_of(tab, "{inside} .pose-name i"), chalks)
}
