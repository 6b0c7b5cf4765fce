import test_tabs { BrowserTab, css, open_tab }
import ./helpers { arrange, cross, crosses, open_worksheet, perform, pin, pins }

with test_tabs

fn flagged_pins(tab: BrowserTab) -> List<Text> { tab.texts(css("li:has(.warning) .finding")) }

fn flagged_cards(tab: BrowserTab) -> List<Text> { tab.texts(css(".cards li:has(.warning) h3")) }

test "warnings go by the cards and not by the answer, and cost nothing" {
  set_time_limit(120s)
  tab = open_worksheet(1)
  pin(tab, "Teapot", "Archer")
  expect flagged_pins(tab) == ["Teapot before Archer"]
  expect tab.texts(css(".warning")) == ["1 broken", "The cards break this"]
  pin(tab, "Archer", "Teapot")
  expect pins(tab) == ["Archer before Teapot"] and tab.count(css(".warning")) == 0

  tab.click("Worksheet")
  expect crosses(tab) == []
  cross(tab, ["Flamingo 1"])
  expect tab.count(css(".warning")) == 0
  arrange(tab, ["Flamingo", "Teapot"])
  expect tab.texts(css(".warning")) == ["1 broken", "Crossed out"]
  expect pins(tab) == flagged_pins(tab) and flagged_cards(tab) == ["Flamingo"]
  perform(tab)
  expect tab.is_visible("Claim settled") and tab.is_visible(css(".seal-gold"))
}

test "the warnings follow a lifted card, and go back with it or stay where it's put down" {
  tab = open_worksheet(1)
  cross(tab, ["Teapot 2", "Flamingo 2"])
  pin(tab, "Flamingo", "Teapot")
  expect flagged_cards(tab) == ["Flamingo"] and flagged_pins(tab) == []
  tab.press_in("Move The Teapot", "space")
  tab.press("left")
  expect flagged_cards(tab) == ["Teapot"] and flagged_pins(tab) == ["Flamingo before Teapot"]

  if each(false, true) {
    tab.press("escape")
    expect flagged_cards(tab) == ["Flamingo"] and flagged_pins(tab) == []
  } else {
    perform(tab)
    tab.click("Think again")
    expect flagged_cards(tab) == ["Teapot"] and flagged_pins(tab) == ["Flamingo before Teapot"]
    arrange(tab, ["Flamingo"])
    expect flagged_pins(tab) == []
  }
}

test "pins are removed, wiped and put back, and a pose can't be pinned to itself" {
  set_time_limit(120s)
  tab = open_tab("/?bill=4")
  pin(tab, "Owl", "Limbo")
  pin(tab, "Archer", "Owl")
  pin(tab, "Owl", "Owl")
  expect tab.is_visible("Choose two different poses.")
  expect pins(tab) == ["Archer before Owl", "Owl before Limbo"]
  tab.press_in("Remove Archer before Owl", "enter")
  expect tab.is_focused(css(".pinboard ul")) and pins(tab) == ["Owl before Limbo"]
  pin(tab, "Limbo", "Owl")
  tab.click("Wipe")
  expect pins(tab) == []
  tab.click("Undo")
  expect pins(tab) == ["Limbo before Owl"]
  for _ in 0..2 { tab.click("Undo") }
  tab.reload()
  expect pins(tab) == ["Archer before Owl", "Owl before Limbo"]
}

test "two tabs keep each other's marks, and Undo takes back only its own tab's" {
  set_time_limit(120s)
  (first, second) = (open_worksheet(4), open_worksheet(4))
  cross(first, ["Archer 1"])
  cross(second, ["Limbo 5"])
  pin(second, "Owl", "Limbo")
  for tab in [first, second] {
    tab.click("Worksheet")
    expect crosses(tab) == ["Archer 1", "Limbo 5"] and pins(tab) == ["Owl before Limbo"]
  }

  first.click("Undo")
  for tab in [first, second] {
    tab.click("Worksheet")
    expect crosses(tab) == ["Limbo 5"] and pins(tab) == ["Owl before Limbo"]
  }
}
