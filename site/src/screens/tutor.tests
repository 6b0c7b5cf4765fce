import test_tabs { BrowserTab, css, open_tab }
import ./helpers {
  arrange, cross, crosses, first_answer, open_worksheet, perform, pin, place, settle,
  squares_that_are, under_the_glass,
}
import ./saved { all_that_is_saved, key_of_worksheet }
import ./windows { laptop, open_in_window }

with test_tabs

fn step_on_show(tab: BrowserTab) -> Text? { tab.texts(css(".lesson q")).first() }

fn ask(tab: BrowserTab) -> Text {
  tab.click("Show me a step")
  step_on_show(tab) else panic("the clerk always has a step")
}

fn rings(tab: BrowserTab) -> List<Text> {
  ringed = squares_that_are(tab, "ringed")
  expect tab.count(css(".worksheet .ring")) == ringed.size
  ringed
}

test "a step rings all that its clue rules out, and he keeps to a clue that has been heard" {
  set_time_limit(120s)
  tab = open_worksheet(12)
  yoke = "The scorch on the yoke is shade 2. So the Scorpion was pose 2, before the Bat."
  scorpions = [1, 3, 4, 5, 6, 7, 8].map(place => "Scorpion {place}")
  for _ in 0..2 {
    tab.reload()
    tab.click("Worksheet")
    expect ask(tab) == "{yoke} On this grid, that rules out 9 squares."
    expect under_the_glass(tab) == "yoke" and rings(tab) == ["Bat 1", "Bat 2"] + scorpions
  }

  cross(tab, ["Scorpion 1", "Scorpion 3"])
  expect ask(tab) == "{yoke} On this grid, that rules out 7 squares."
  expect rings(tab) == ["Bat 1", "Bat 2"] + scorpions[2..]
  tab.click("Accept")
  expect crosses(tab) == ["Bat 1", "Bat 2"] + scorpions and rings(tab) == []
  expect ask(tab).starts_with("The scorch on the collar is shade 10.")
  expect rings(tab) == ["Bat 8"] + List.filled_by(7, place => "Owl {place + 1}")
  expect settle(tab, ["Magistrate", "Scorpion", "Limbo", "Archer", "Pretzel", "Concertina", "Bat"])
    == "silver seal: 0 wrong theories and 2 words from the clerk."
}

test "a clue that was heard as a step is free from Ask the clerk" {
  set_time_limit(120s)
  tab = open_worksheet(1)
  cross(tab, ["Teapot 3"])
  expect ask(tab).starts_with("The Flamingo irons the right cuff, and yet the Teapot's crease is")
  expect rings(tab) == ["Flamingo 2", "Flamingo 3", "Teapot 1"]
  arrange(tab, ["Teapot", "Archer"])
  expect tab.count(css(".clerk")) == 0
  tab.click("Ask the clerk")
  expect tab.texts(css(".clerk q"))[0].ends_with("So the Flamingo came before the Teapot.")
  expect settle(tab, first_answer) == "silver seal: 0 wrong theories and 1 word from the clerk."
}

test "a clue that was heard from Ask the clerk is free as a step" {
  set_time_limit(120s)
  tab = open_worksheet(1)
  arrange(tab, ["Flamingo", "Archer"])
  tab.click("Ask the clerk")
  remark = tab.texts(css(".clerk q"))[0]
  expect remark.ends_with("So the Teapot came before the Archer.")
  expect ask(tab).starts_with(remark) and rings(tab) == ["Archer 1", "Teapot 3"]
  expect settle(tab, first_answer) == "silver seal: 0 wrong theories and 1 word from the clerk."
}

test "he names a mistake, and says when only the right order is left, for a word each" {
  set_time_limit(120s)
  tab = open_worksheet(1)
  cross(tab, ["Archer 1", "Teapot 2"])
  expect ask(tab) == "Crossing out Teapot 2 was a mistake."
  tab.click("Accept")
  expect crosses(tab) == ["Archer 1"]
  tab.click("Undo")
  expect ask(tab) == "Crossing out Teapot 2 was a mistake."
  place(tab, "Flamingo 1")
  place(tab, "Teapot 2")
  for _ in 0..2 {
    expect ask(tab) == "You have finished. Only the right order is left."
  }

  expect rings(tab) == [] and tab.is_disabled("Accept")
  expect settle(tab, first_answer) == "silver seal: 0 wrong theories and 2 words from the clerk."
}

test "a step outlasts a pin, which he ignores, but goes for good when the grid changes in any tab" {
  set_time_limit(120s)
  tab = open_worksheet(1)
  step = ask(tab)
  pin(tab, "Archer", "Flamingo")
  tab.click("Worksheet")
  expect step_on_show(tab) == step and rings(tab).size == 2 and ask(tab) == step

  changer = if each(false, true) { open_worksheet(1) } else { copy tab }
  cross(changer, ["Teapot 1"])
  expect rings(tab) == [] and step_on_show(tab) is none and tab.is_disabled("Accept")
  changer.click("Undo")
  expect rings(tab) == [] and step_on_show(tab) is none
}

// All that the page says once this square is crossed out, apart from its name, and how it's styled.
fn impression(tab: BrowserTab, name: Str) -> Text {
  cross(tab, [name])
  seen = tab.screen().replace("{name}, crossed out", name)
    + (tab.attribute(css(".square:has(.cross)"), "class") else "")
  tab.click("Undo")
  seen
}

test "a wrong cross looks like a right one, and the price doesn't say which it is" {
  tab = open_worksheet(1)
  _ = ask(tab)
  expect tab.has_text(css("#price"), "A new step costs one word from the clerk")
  expect impression(tab, "Flamingo 1") == impression(tab, "Teapot 1")
}

// All that the page says once these squares are placed, apart from what it says of each square.
fn impression_of_placing(tab: BrowserTab, names: [Str]) -> Text {
  tab.click("Worksheet")
  for name in names { place(tab, name) }
  expect squares_that_are(tab, "placed").size == 3
  expect tab.texts(css(".cards .warning")) == ["Crossed out", "Crossed out", "Crossed out"]
  expect tab.texts(css("#price"))
    == ["A new step costs one word from the clerk, and so the gold. One you have heard is free."]

  before = (tab.screen(), all_that_is_saved(tab))
  expect tab.is_disabled("Accept")
  tab.fire_event("Accept", "click")
  expect (tab.screen(), all_that_is_saved(tab)) == before
  tab.screen().replace(", crossed out", "").replace(", placed", "")
}

test "a grid that leaves only the right order looks like one that leaves only a wrong order" {
  set_time_limit(120s)
  tab = open_in_window(1, laptop)
  right = impression_of_placing(tab, ["Flamingo 1", "Teapot 2"])
  tab.store(:unsent, key_of_worksheet(1), none)
  tab.reload()
  expect impression_of_placing(tab, ["Teapot 1", "Archer 2"]) == right
}

test "a step on a settled bill is free, and says so" {
  tab = helpers.open_with_theory(1, [:flamingo, :teapot, :archer])
  perform(tab)
  tab.click("Look again")
  tab.click("Worksheet")
  expect tab.texts(css("#price")) == ["This bill is settled, so every step is free."]
  _ = ask(tab)
  expect settle(tab, []) == "gold seal: 0 wrong theories and 0 words from the clerk."
}
