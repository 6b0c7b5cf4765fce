// Getting about a bill on a phone.
import test_tabs { BrowserTab, css, open_blank_tab, wait }
import ./helpers { are_framed }

with test_tabs

fn open_on_phone(bill: Int) -> BrowserTab {
  tab = open_blank_tab()
  tab.add_touch_screen()
  tab.resize(390, 800)
  tab.visit("/?bill={bill}")
  tab
}

// Whether all of these parts are in the window, and clear of the signposts.
fn are_in_view(tab: BrowserTab, parts: Str) -> Bool {
  bar = tab.bounding_box(css(".signposts"))
  expect bar.y + bar.height == 800.0
  tab.bounding_boxes(css(parts)).all(box => box.y >= 0.0 and box.y + box.height <= bar.y)
}

const destinations = [
  ("Statements", ".testimony"),
  ("Man", ".claimant"),
  ("Glass", ".glass"),
  ("Worksheet", ".worksheet td, .tutor"),
  ("Cards", ".pose-card"),
]

test "one tap goes between any two of the statements, the man, the glass, the grid and the cards" {
  set_time_limit(120s)
  tab = open_on_phone(12)
  (start, _) = destinations[each(0..destinations.size)]
  for (signpost, parts) in destinations {
    tab.tap(start)
    tab.tap(signpost)
    expect (signpost, are_in_view(tab, parts)) == (signpost, true)
  }
}

test "the largest grid fits across a phone, with squares that a finger can hit" {
  set_time_limit(120s)
  tab = open_on_phone(12)
  tab.tap("Worksheet")
  tab.tap("Show me a step")
  expect are_in_view(tab, ".worksheet td, .tutor")
  for width in [390, 320] {
    tab.resize(width, 800)
    expect not tab.overflows_horizontally(css("html")) and are_framed(tab, ".square", ".worksheet")
    for box in tab.bounding_boxes(css(".worksheet td button")) {
      expect box.height >= 24.0 and (width < 390 or box.width >= 24.0)
    }
  }
}

test "a signpost takes the focus along, and Tab never leaves it under the bar" {
  set_time_limit(120s)
  tab = open_on_phone(12)
  tab.press_in("Glass", "enter")
  expect tab.is_focused(css(".glass"))
  for _ in 0..23 {
    tab.press("tab")
    expect are_in_view(tab, ":focus")
  }
}

test "the bar counts the pins that the cards break, since those are a screen apart" {
  tab = open_on_phone(1)
  tab.type("The earlier pose", "Teapot")
  tab.tap("Pin it")
  expect tab.texts(css(".signposts .warning")) == ["1 pin broken"]
}

test "laid flat, the shirt never scrolls sideways, and a tap chooses its last panel" {
  set_time_limit(120s)
  (bill, last) = each((12, "tail"), (17, "left cuff"))
  tab = open_on_phone(bill)
  tab.set_reduced_motion(true)
  tab.tap("Lay it out flat")
  for width in [320, 768, 390] {
    tab.resize(width, 800)
    leaflet = tab.bounding_box(css("dialog"))
    expect leaflet.x >= 0.0 and leaflet.x + leaflet.width <= F64(width)
    expect not tab.overflows_horizontally(css("html, dialog, .spread, .tile, .words"))
  }

  wait(1s)  // It lies where the button was, so a tap at once would be half of a double tap.
  tab.tap(css(".spread li:last-child button"))
  expect tab.texts(css(".glass [aria-selected=true]")) == [last]
  expect tab.is_focused("Lay it out flat") and are_in_view(tab, ":focus")
}
