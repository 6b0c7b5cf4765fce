// What can be seen together on a laptop, without scrolling the page.
import test_tabs { BrowserTab, css, open_tab, wait }
import ../rules/bills { bill }
import ../rules/ledger { Docket }
import ../rules/worksheet { Pin, Worksheet }
import ./saved { save_dockets, save_worksheet }
import ./windows {
  WindowSize, are_framed, are_in_view, contains, is_in_view, laptop, open_in_window,
}

with test_tabs

// Those of the parts that aren't wholly in the window. The masthead shows that it hasn't scrolled.
fn cut_off(tab: BrowserTab, window: WindowSize) -> List<Text> {
  parts: List<Text> = [".masthead", ".man", ".glass", ".theory header button", ".pose-card"]
  parts.filter(part => not are_in_view(tab, part, window))
}

test "at 1366x650, the man, the glass, the buttons and the cards all show, with or without the clerk" {
  set_time_limit(120s)
  tab = open_in_window(each(1, 12, 14), laptop)
  expect cut_off(tab, laptop) == []
  tab.click("Ask the clerk")
  expect cut_off(tab, laptop) == []
}

fn expect_all_in_view(tab: BrowserTab, window: WindowSize) {
  expect cut_off(tab, window) == []
  expect tab.bounding_box(css(".hoarding")).height <= F64(window.1)
  expect are_framed(tab, ".claimant .man", ".claimant")
  expect are_framed(
    tab,
    ".glass :is(button, [role=tab], .swatch, dt, .pose-name, p, figure)",
    ".glass",
  )
  expect are_framed(tab, ".pose-card :is(h3, em, b, span)", ".pose-card")
  turn = tab.bounding_box("Turn him around")
  expect not tab.bounding_boxes(css(".claimant .slipper")).any(foot => foot.overlaps(turn))

  // Nothing has been made to fit by shrinking it out of sight.
  expect tab.bounding_box(css(".claimant .man")).height >= 240.0
  expect tab.bounding_box(css(".swatch")).height >= 140.0
}

// The tour has six kinds of bill, and bill 152 has eight poses and four witnesses.
test "every kind of bill fits at 1366x650, whichever panel is under the glass" {
  set_time_limit(120s)
  tab = open_in_window(
    each(1, 2, 3, 4, 5, 6, 7, 8, 9, 10, 11, 12, 13, 14, 15, 16, 17, 18, 152),
    laptop,
  )
  tab.set_reduced_motion(true)
  expect_all_in_view(tab, laptop)
  tab.click("Ask the clerk")
  for panel in tab.texts(css(".glass [role=tab]")) {
    tab.click(panel)
    expect_all_in_view(tab, laptop)
  }
}

fn open_settled(number: Int) -> BrowserTab {
  tab = open_in_window(number, laptop)
  save_dockets(tab, [Docket { bill: number, is_settled: true }])
  tab
}

test "a bill fits any larger window, with a seal and the clerk's remark beside the buttons" {
  set_time_limit(120s)
  tab = open_settled(each(1, 4, 12, 152))
  tab.click("Ask the clerk")
  tab.click("left shoulder")
  for width in [1366, 1536, 2560] {
    for height in [650, 720, 768, 800, 864, 865, 1080, 1440] {
      tab.resize(width, height)
      expect_all_in_view(tab, (width, height))
    }
  }
}

test "each statement and the notes can be reached, by the wheel or the keys, and the page stays put" {
  set_time_limit(120s)
  tab = open_in_window(each(12, 14, 152), laptop)
  tab.set_reduced_motion(true)
  uses_keys = each(false, true)
  tab.focus("Statements")
  if uses_keys { tab.press("tab") }

  parts = css(".testimony, textarea")
  var seen = Set<Int>()
  for _ in 0..12 {
    sheet = tab.bounding_box(css(".papers"))
    for index, part in tab.bounding_boxes(parts) {
      if contains(sheet, part) { seen.add(index) }
    }

    if seen.size == tab.count(parts) { break }
    if uses_keys { tab.press("down") } else { tab.scroll_by(css(".papers"), 0.0, 40.0) }
    wait(300ms)
  }

  expect seen.size == tab.count(parts)
  if uses_keys { tab.press("tab") } else { tab.click("Your notes") }
  expect tab.is_focused("Your notes")
  expect cut_off(tab, laptop) == []
}

fn expect_worksheet_in_view(tab: BrowserTab, window: WindowSize) {
  expect_all_in_view(tab, window)
  expect are_framed(tab, ".worksheet :is(th, td, button, #price, .lesson)", ".worksheet")
  expect are_framed(tab, ".lesson q", ".lesson") and are_framed(tab, ".worksheet", ".hoarding")
  expect are_framed(tab, ".worksheet .pose-name", ".worksheet th")
}

test "at 1366x650, the grid and each of the clerk's steps show beside all the rest" {
  set_time_limit(120s)
  tab = open_in_window(each(1, 12, 14, 152), laptop)
  tab.set_reduced_motion(true)
  tab.click("Worksheet")
  tab.click("Ask the clerk")
  loop {
    tab.click("Show me a step")
    expect are_framed(tab, ".lesson q", ".lesson") and cut_off(tab, laptop) == []
    expect tab.bounding_box(css(".hoarding")).height <= 650.0
    if tab.is_disabled("Accept") { break }
    tab.click("Accept")
  }

  expect_worksheet_in_view(tab, laptop)
}

test "the grid and a step fit any larger window, with a seal and the clerk's remark" {
  set_time_limit(120s)
  tab = open_settled(each(1, 152))
  tab.set_reduced_motion(true)
  for label in ["Worksheet", "Ask the clerk", "Show me a step"] { tab.click(label) }
  width = each(1366, 2560)
  for height in [650, 720, 864, 865, 960, 1440] {
    tab.resize(width, height)
    expect_worksheet_in_view(tab, (width, height))
  }
}

test "every pin of the largest bill is one press away, and they scroll within their sheet" {
  set_time_limit(120s)
  poses = bill(12).case.poses
  var sheet = Worksheet {}
  for first in poses {
    for second in poses.filter(other => other != first) {
      sheet.make(:pin(Pin { first, second }), poses)
    }
  }

  tab = open_in_window(12, laptop)
  save_worksheet(tab, 12, sheet)
  tab.click("Pins 28 broken")
  tab.focus("Remove Scorpion before Pretzel")
  expect are_framed(tab, ".pinboard li:last-child", ".worksheet")
  expect_all_in_view(tab, laptop)
}

fn expect_whole_shirt_in_view(tab: BrowserTab, window: WindowSize) {
  expect is_in_view(tab, "dialog", window)
  expect are_framed(tab, "dialog :is(header, .totals, .tile)", "dialog")
  expect are_framed(tab, ".tile :is(b, .swatch, .words)", ".tile")
  expect not tab.overflows_horizontally(css("dialog, .tile, .words"))
  expect tab.bounding_boxes(css(".tile .swatch")).count(box => box.height >= 140.0) == 10
}

test "laid flat, all ten panels and their words show at 1366x650 and larger" {
  set_time_limit(120s)
  tab = open_tab("/?bill={each(1, 4, 12, 17, 152)}")
  tab.set_reduced_motion(true)
  tab.click("Lay it out flat")
  for width in [1366, 1552, 2560] {
    for height in [650, 865, 1440] {
      tab.resize(width, height)
      expect_whole_shirt_in_view(tab, (width, height))
    }
  }
}
