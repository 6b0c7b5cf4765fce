// Turning a tablet, zooming, or changing the window's shape in any other way.
import test_tabs { BoundingBox, BrowserTab, css, open_blank_tab }
import ./helpers { contains, cross, crosses }

with test_tabs

fn open_in_window(bill: Int, width: Int, height: Int) -> BrowserTab {
  tab = open_blank_tab()
  tab.resize(width, height)
  tab.visit("/?bill={bill}")
  tab
}

// Whether what has the focus is in the window, and clear of the signposts.
fn shows_the_focus(tab: BrowserTab, height: Int) -> Bool {
  floor = if tab.count(css(".signposts:not(:focus-within)")) > 0 {
    tab.bounding_box(css(".signposts")).y
  } else {
    F64(height)
  }

  contains(
    BoundingBox { ..tab.bounding_box(css("html")), y: 0.0, height: floor },
    tab.bounding_box(css(":focus")),
  )
}

fn type_on(tab: BrowserTab, text: Str) {
  for letter in text.chars {
    tab.press(if letter == ' ' { "space" } else { "{letter}" })
  }
}

test "the notes keep the focus and their caret as a tablet is turned and turned back" {
  tab = open_in_window(12, 1180, 820)
  tab.type("Your notes", "owl")
  tab.resize(820, 1180)
  type_on(tab, " last")
  for _ in 0..4 { tab.press("left") }
  tab.resize(1180, 820)
  type_on(tab, "is ")
  expect tab.value("Your notes") == "owl is last"
  tab.reload()
  expect tab.value("Your notes") == "owl is last"
}

test "a square keeps the focus through a zoom, and stays in view" {
  tab = open_in_window(12, 1366, 650)
  tab.click("Worksheet")
  cross(tab, ["Owl 2"])
  tab.resize(911, 433)
  expect tab.is_focused("Owl 2, crossed out") and shows_the_focus(tab, 433)
  tab.press("enter")
  expect crosses(tab) == []
}

test "the worksheet comes to the top if a square has the focus" {
  tab = open_in_window(12, 820, 1180)
  cross(tab, ["Owl 2"])
  tab.resize(1180, 820)
  expect tab.texts(css(".leaves [aria-selected=true]")) == ["Worksheet"]
  expect tab.is_focused("Owl 2, crossed out") and shows_the_focus(tab, 820)
}
