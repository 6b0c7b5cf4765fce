import test_tabs { css }
import ./helpers { cross, crosses, open_worksheet, perform, place, squares_that_are }
import ./windows { open_in_window, phone }

with test_tabs

test "the grid has a row for each pose, alphabetically, however the cards lie" {
  tab = helpers.open_with_theory(1, [:teapot, :archer, :flamingo])
  tab.click("Worksheet")
  expect tab.texts(css(".worksheet th")) == ["1", "2", "3", "Archer", "Flamingo", "Teapot"]
  expect tab.count(css(".square")) == 9 and crosses(tab) == []
}

test "squares are crossed out, placed, wiped and taken back, and each bill keeps its own" {
  set_time_limit(120s)
  tab = open_worksheet(4)
  cross(tab, ["Archer 1"])
  place(tab, "Owl 2")
  nine: List<Text> = [
    "Archer 1", "Archer 2", "Concertina 2", "Flamingo 2", "Limbo 2",
    "Owl 1", "Owl 3", "Owl 4", "Owl 5",
  ]

  expect crosses(tab) == nine and tab.count(css(".cross")) == 9
  expect squares_that_are(tab, "placed") == ["Owl 2"]
  place(tab, "Owl 3")
  expect crosses(tab).size == 13 and crosses(tab).has("Owl 2") and not crosses(tab).has("Owl 3")
  tab.click("Undo")
  expect crosses(tab) == nine
  tab.click("Wipe")
  expect crosses(tab) == []
  tab.click("Undo")
  expect crosses(tab) == nine and not tab.is_disabled("Undo")

  tab.reload()
  tab.click("Worksheet")
  expect crosses(tab) == nine and tab.is_disabled("Undo")
  tab.visit("/?bill=5")
  tab.click("Worksheet")
  expect crosses(tab) == []
}

test "a second press clears a square, and a press that changes nothing isn't a change to undo" {
  tab = open_worksheet(1)
  cross(tab, ["Teapot 1", "Teapot 1"])
  tab.click("Wipe")
  expect crosses(tab) == []
  tab.click("Undo")
  expect crosses(tab) == ["Teapot 1"]
}

test "Undo outlasts a look at the papers and a performance, but not a visit to another bill" {
  tab = open_worksheet(1)
  cross(tab, ["Teapot 1", "Teapot 2"])
  tab.click("Memo")
  tab.click("Worksheet")
  perform(tab)
  tab.click("Think again")
  tab.click("Undo")
  expect crosses(tab) == ["Teapot 1"]

  tab.click("Programme")
  tab.click(css(".programme li:nth-child(2) a"))
  tab.back()
  tab.click("Worksheet")
  expect crosses(tab) == ["Teapot 1"] and tab.is_disabled("Undo")
}

test "the grid is one stop for Tab, and the arrows move about in it and stop at its edges" {
  tab = open_worksheet(1)
  tab.press_in("Wipe", "tab")
  for key in ["up", "left", "space", "down", "right", "right", "right", "enter"] { tab.press(key) }
  expect crosses(tab) == ["Archer 1", "Flamingo 3"]
  expect tab.count(css(".worksheet td [tabindex='0']")) == 1

  tab.press_in("Place", "space")
  for key in ["tab", "tab", "tab", "home", "space"] { tab.press(key) }
  expect squares_that_are(tab, "placed") == ["Flamingo 1"]
}

test "on a phone the worksheet needs no tab, and takes taps" {
  tab = open_in_window(12, phone, has_touch: true)
  tab.tap("Bat 8")
  tab.tap("Place")
  tab.tap("Owl 1")
  expect crosses(tab).size == 15 and tab.is_visible("Your notes")

  tab.resize(1366, 650)
  tab.click("Worksheet")
  tab.click("Undo")
  expect crosses(tab) == ["Bat 8"]
}

test "Place stays chosen through a look at the papers" {
  tab = open_worksheet(1)
  for label in ["Place", "Memo", "Worksheet", "Teapot 1"] { tab.click(label) }
  expect squares_that_are(tab, "placed") == ["Teapot 1"]
}
