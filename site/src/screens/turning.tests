// Turning a tablet, zooming, or changing the window's shape in any other way.
import test_tabs { BrowserTab, css, wait }
import ../rules/ledger { Docket }
import ./helpers { card_titles, cross, crosses, perform, under_the_glass }
import ./windows {
  WindowSize, are_framed, is_in_view, is_in_view_or_fills_it, laptop, open_in_window, phone,
}

with test_tabs

// What has the focus may be a whole sheet.
fn shows_the_focus(tab: BrowserTab, window: WindowSize) -> Bool {
  is_in_view_or_fills_it(tab, ":focus", window)
}

fn type_on(tab: BrowserTab, text: Str) {
  for letter in text.chars {
    tab.press(if letter == ' ' { "space" } else { "{letter}" })
  }
}

test "the notes keep the focus and their caret as a tablet is turned and turned back" {
  tab = open_in_window(12, (1180, 820))
  tab.type("Your notes", "owl")
  tab.resize(820, 1180)
  type_on(tab, " last")
  for _ in 0..4 { tab.press("left") }
  tab.resize(1180, 820)
  type_on(tab, "is ")
  expect tab.value("Your notes") == "owl is last"
  tab.reload()
  expect tab.value("Your notes") == "owl is last"
}

test "a square keeps the focus through a zoom, and stays in view" {
  tab = open_in_window(12, laptop)
  tab.click("Worksheet")
  cross(tab, ["Owl 2"])
  tab.resize(911, 433)
  expect tab.is_focused("Owl 2, crossed out") and shows_the_focus(tab, (911, 433))
  tab.press("enter")
  expect crosses(tab) == []
}

test "the worksheet comes to the top if a square has the focus as a tablet is turned" {
  tab = open_in_window(12, (820, 1180))
  cross(tab, ["Owl 2"])
  tab.resize(1180, 820)
  expect tab.texts(css(".leaves [aria-selected=true]")) == ["Worksheet"]
  expect tab.is_focused("Owl 2, crossed out") and shows_the_focus(tab, (1180, 820))
}

// A tablet and a zoom of 300% go between three columns and the signposts, and a phone doesn't.
const turns = [((1180, 820), (820, 1180)), ((1366, 650), (455, 216)), ((390, 800), (800, 390))]

// Tabs to the end of the page, and at each stop turns the window there and back.
fn expect_each_stop_kept(tab: BrowserTab, from: WindowSize, to: WindowSize) {
  expect tab.count(css(":focus")) == 1
  while tab.count(css(":focus")) == 1 {
    if tab.count(css(":is(.signposts, .leaves) :focus")) == 0 {
      control = tab.name_of(css(":focus"))
      for window in [to, from] {
        tab.resize(window.0, window.1)
        expect tab.name_of(css(":focus")) == control
        expect (control, shows_the_focus(tab, window)) == (control, true)
      }
    }

    tab.press("tab")
  }
}

fn open_with_a_pin() -> BrowserTab {
  tab = open_in_window(1, laptop)
  tab.set_reduced_motion(true)
  helpers.pin(tab, "Archer", "Teapot")
  tab
}

test "on a bill, each control keeps the focus in view through a turn, whichever sheet is on top" {
  set_time_limit(120s)
  (one, other) = each(turns)
  (from, to) = each((one, other), (other, one))
  tab = open_with_a_pin()
  tab.click(if from.0 > 1000 { each("Memo", "Worksheet", "Pins") } else { "Memo" })
  tab.resize(from.0, from.1)
  tab.focus("The Great Self-Ironing Man")
  expect_each_stop_kept(tab, from, to)
}

test "on the poster, a verdict and a leaflet, each control keeps the focus in view through a turn" {
  set_time_limit(120s)
  (from, to) = each(turns[0], turns[2])
  tab = open_in_window(1, from)
  tab.set_reduced_motion(true)
  match each("poster", "verdict", "Lay it out flat") {
    "poster" => {
      tab.visit("/")
      tab.press("tab")
    }
    "verdict" => perform(tab)
    leaflet => tab.click(leaflet)
  }

  expect_each_stop_kept(tab, from, to)
}

test "when a turn takes away a signpost, the focus goes to the part that it led to" {
  set_time_limit(120s)
  tab = open_with_a_pin()
  for (signpost, part) in [
    ("Worksheet", ".worksheet:has(.ruling)"), ("Memo", ".papers"), ("Man", ".claimant"),
    ("Glass", ".glass"), ("Cards", ".theory"),
  ] {
    tab.resize(820, 1180)
    tab.focus(signpost)
    tab.resize(1180, 500)
    expect tab.is_focused(css(part)) and shows_the_focus(tab, (1180, 500))
  }
}

test "when a turn takes away a sheet's tab, the focus goes to that sheet, which is on top again afterwards" {
  set_time_limit(120s)
  tab = open_with_a_pin()
  for (label, part) in [("Memo", ".papers"), ("Worksheet", ".worksheet"), ("Pins", ".pinboard")] {
    tab.click(label)
    for window in [phone, laptop] {
      tab.resize(window.0, window.1)
      expect tab.is_focused(css(part)) and shows_the_focus(tab, window)
    }

    expect tab.texts(css(".leaves [aria-selected=true]")) == [label]
  }
}

test "if Undo or Wipe has the focus through a turn, the grid or the pins stay on top" {
  set_time_limit(120s)
  button = each("Undo", "Wipe")
  tab = open_with_a_pin()
  for (before, after) in [("Pins", "Pins"), ("Worksheet", "Worksheet"), ("Memo", "Worksheet")] {
    tab.click(before)
    tab.resize(820, 1180)
    tab.focus(button)
    tab.resize(1366, 650)
    expect tab.is_focused(button) and tab.texts(css(".leaves [aria-selected=true]")) == [after]
  }
}

test "Tab follows the layout of the window's new shape" {
  tab = open_in_window(1, (1180, 820))
  tab.click("Worksheet")
  for _ in 0..2 {
    tab.press_in("Worksheet", "tab")
    expect tab.is_focused("Cross out")
    tab.resize(820, 1180)
    tab.press_in("Your notes", "tab")
    expect tab.is_focused("Turn him around")
    tab.press_in("Cross out", "shift+tab")
    expect tab.count(css(".glass :focus")) == 1
    tab.resize(1180, 820)
  }
}

test "through a turn, the notes keep what's selected, and scroll into view within their sheet" {
  tab = open_in_window(12, (820, 1180))
  tab.type("Your notes", "owl first")
  for _ in 0..5 { tab.press("shift+left") }
  tab.resize(1366, 650)
  expect are_framed(tab, "textarea", ".papers")
  type_on(tab, "last")
  expect tab.value("Your notes") == "owl last"
}

test "a pin that's half made is kept through a turn, even if its sheet goes under another" {
  tab = open_in_window(1, (820, 1180))
  tab.type("The earlier pose", "Teapot")
  tab.focus(each("The earlier pose", "Your notes", "Archer 1"))
  tab.resize(1180, 820)
  tab.resize(820, 1180)
  tab.click("Pin it")
  expect tab.texts(css(".finding")) == ["Teapot before Flamingo"]
}

test "a card that's lifted by the keys stays lifted and in view as the window narrows" {
  tab = open_in_window(each(1, 12), (1180, 820))
  tab.press_in("Move The Archer", "space")
  for _ in 0..2 { tab.press("right") }
  tab.resize(390, 800)
  wait(300ms)
  expect tab.is_focused("Move The Archer") and is_in_view(tab, ".lifted", phone)
  expect are_framed(tab, ".lifted .pose-card, :focus", ".theory")
  tab.press("space")
  expect card_titles(tab)[2] == "Archer"
}

fn expect_back_at(tab: BrowserTab, button: Str, window: WindowSize) {
  expect tab.count(css("dialog")) == 0 and tab.is_focused(button)
  expect (button, shows_the_focus(tab, window)) == (button, true)
}

test "the shirt laid flat closes with its button in view, after the window is narrowed" {
  tab = open_in_window(12, laptop)
  tab.press_in("Lay it out flat", "enter")
  tab.resize(600, 650)
  is_chosen = each(true, false)
  if is_chosen { tab.press("tab") }
  tab.press(if is_chosen { "enter" } else { "escape" })
  expect under_the_glass(tab) == if is_chosen { "yoke" } else { "right cuff" }
  expect_back_at(tab, "Lay it out flat", (600, 650))
}

test "the shirt laid flat closes with its button in view, after a phone is turned" {
  tab = open_in_window(17, phone, has_touch: true)
  for label in ["Glass", "Lay it out flat"] { tab.tap(label) }
  tab.resize(800, 390)
  tab.tap(css(".tile b", text: "collar"))
  expect under_the_glass(tab) == "collar"
  expect_back_at(tab, "Lay it out flat", (800, 390))
}

test "whichever leaflet is open as the window changes shape, and however it's closed, its button shows" {
  set_time_limit(120s)
  (from, to) = each(((1366, 650), (455, 216)), ((390, 800), (800, 390)), ((800, 390), (390, 800)))
  (button, choice) = each(
    ("Lay it out flat", ".spread li:last-child button"),
    ("Programme", ".programme li:first-child a"),
    ("Book of poses", "dialog header button"),
    ("Report", "dialog header button"),
  )

  tab = helpers.open_with_docket(Docket { bill: 1, is_settled: true })
  tab.set_reduced_motion(true)
  for is_by_escape in [true, false] {
    tab.resize(from.0, from.1)
    tab.press_in(button, "enter")
    tab.resize(to.0, to.1)
    if is_by_escape { tab.press("escape") } else { tab.click(css(choice)) }
    expect_back_at(tab, button, to)
  }
}
