// Getting about a bill on a phone.
import test_tabs { BrowserTab, css, wait }
import ./helpers { under_the_glass }
import ./windows { are_framed, are_in_view, open_in_window, phone, shows_signposts }

with test_tabs

// What's in view on a phone has the signposts below it.
fn are_above_the_signposts(tab: BrowserTab, parts: Str) -> Bool {
  shows_signposts(tab) and are_in_view(tab, parts, phone)
}

const destinations = [
  ("Statements", ".testimony"),
  ("Man", ".claimant"),
  ("Glass", ".glass"),
  ("Worksheet", ".worksheet td, .tutor"),
  ("Cards", ".pose-card"),
]

test "one tap goes between any two of the statements, the man, the glass, the grid and the cards" {
  set_time_limit(120s)
  tab = open_in_window(12, phone, has_touch: true)
  (start, _) = destinations[each(0..destinations.size)]
  for (signpost, parts) in destinations {
    tab.tap(start)
    tab.tap(signpost)
    expect (signpost, are_above_the_signposts(tab, parts)) == (signpost, true)
  }
}

test "the largest grid fits across a phone, with squares that a finger can hit" {
  set_time_limit(120s)
  tab = open_in_window(12, phone, has_touch: true)
  tab.tap("Worksheet")
  tab.tap("Show me a step")
  expect are_above_the_signposts(tab, ".worksheet td, .tutor")
  for width in [390, 320] {
    tab.resize(width, 800)
    expect not tab.overflows_horizontally(css("html")) and are_framed(tab, ".square", ".worksheet")
    for box in tab.bounding_boxes(css(".worksheet td button")) {
      expect box.height >= 24.0 and (width < 390 or box.width >= 24.0)
    }
  }
}

test "a signpost takes the focus along, and Tab never leaves it under the bar" {
  set_time_limit(120s)
  tab = open_in_window(12, phone, has_touch: true)
  tab.press_in("Glass", "enter")
  expect tab.is_focused(css(".glass"))
  for _ in 0..23 {
    tab.press("tab")
    expect are_above_the_signposts(tab, ":focus")
  }
}

test "the bar counts the pins that the cards break, since those are a screen apart" {
  tab = open_in_window(1, phone, has_touch: true)
  tab.type("The earlier pose", "Teapot")
  tab.tap("Pin it")
  expect tab.texts(css(".signposts .warning")) == ["1 pin broken"]
}

test "laid flat, the shirt never scrolls sideways, and a tap chooses its last panel" {
  set_time_limit(120s)
  (bill, last) = each((12, "tail"), (17, "left cuff"))
  tab = open_in_window(bill, phone, has_touch: true)
  tab.set_reduced_motion(true)
  tab.tap("Lay it out flat")
  for width in [320, 768, 390] {
    tab.resize(width, 800)
    leaflet = tab.bounding_box(css("dialog"))
    expect leaflet.x >= 0.0 and leaflet.x + leaflet.width <= F64(width)
    expect not tab.overflows_horizontally(css("html, dialog, .spread, .tile, .words"))
  }

  wait(1s)  // It lies where the button was, so a tap at once would be half of a double tap.
  tab.tap(css(".spread li:last-child button"))
  expect under_the_glass(tab) == last
  expect tab.is_focused("Lay it out flat") and are_above_the_signposts(tab, ":focus")
}
