import test_tabs { css, open_tab, wait }
import ./helpers { arrange, card_titles, creases_drawn, open_with_theory, perform }

with test_tabs

test "he does the theory a pose at a time, creasing and wiping as he goes" {
  tab = open_with_theory(1, [:archer, :flamingo, :teapot])
  tab.set_frame_rate(10)
  cuff = "#performer [data-panel=right_cuff]"
  tab.click("Have him perform it")
  expect tab.count(css("#performer .crease")) == 0

  wait(1400ms)
  expect tab.is_visible("The Archer") and creases_drawn(tab, cuff) == ["archer"]
  wait(1600ms)
  expect tab.is_visible("The Flamingo") and creases_drawn(tab, cuff) == []
  wait(1600ms)
  expect tab.texts(css(".cards [aria-current] h3")) == ["Teapot"]
  expect not tab.is_visible("Not the same shirt") and tab.count(css("[data-ringed]")) == 0

  wait(2s)
  expect tab.is_visible("Not the same shirt")
  expect creases_drawn(tab, cuff) == ["teapot"]
  expect creases_drawn(tab, ".evidence [data-panel=right_cuff]") == ["teapot", "archer"]
}

test "a wrong theory's differences are listed, ringed and shown side by side" {
  tab = open_with_theory(1, [:archer, :flamingo, :teapot])
  perform(tab)
  expect tab.is_visible("They differ in 2 places:")
  expect tab.texts(css("[role=tab]")) == ["left cuff", "right cuff"]
  expect tab.count(css("[data-ringed$=cuff]")) == 4 and tab.count(css("[data-ringed]")) == 4

  tab.click("right cuff")
  expect tab.texts(css("figcaption span")) == ["Archer across Teapot.", "Creased by the Teapot."]
}

test "a difference that the waistcoat hid is uncovered for the comparison" {
  // Only the Pretzel and the Concertina are swapped, and they only meet on the paunch.
  tab = open_with_theory(11, [:owl, :teapot, :bat, :concertina, :pretzel, :limbo, :flamingo])
  expect tab.count(css(".waistcoat")) == 1
  perform(tab)
  expect tab.count(css(".waistcoat")) == 0
  expect creases_drawn(tab, ".evidence [data-panel=paunch]")
    == ["pretzel", "concertina", "flamingo"]
  expect creases_drawn(tab, "#performer [data-panel=paunch]")
    == ["concertina", "pretzel", "flamingo"]

  tab.click("Think again")
  expect tab.count(css(".waistcoat")) == 1 and tab.is_focused("Have him perform it")
}

test "if the only difference is behind them, both men turn around" {
  // The Bat and the Magistrate are swapped, and they only meet on the tail.
  tab = open_with_theory(9, [:scorpion, :pretzel, :flamingo, :owl, :bat, :magistrate])
  perform(tab)
  expect tab.is_visible("They differ in 1 place:") and tab.count(css("[data-ringed=tail]")) == 2
}

test "the right theory at the first try earns gold, which a later mistake can't tarnish" {
  tab = open_tab("/?bill=1")
  arrange(tab, ["Flamingo", "Teapot"])
  perform(tab)
  expect tab.is_visible("Claim settled") and tab.is_visible("Immaculate")

  tab.click("Look again")
  arrange(tab, ["Archer"])
  perform(tab)
  tab.click("Think again")
  arrange(tab, ["Flamingo", "Teapot"])
  perform(tab)
  expect tab.is_visible("Immaculate")

  tab.click("On to the next bill")
  expect card_titles(tab) == ["Archer", "Concertina", "Pretzel", "Teapot"]
  expect tab.is_visible("Have him perform it")
}

test "a wrong theory counts even if the page is reloaded partway through it" {
  tab = open_tab("/?bill=1")
  tab.click("Have him perform it")
  tab.reload()
  arrange(tab, ["Flamingo", "Teapot"])
  perform(tab)
  expect tab.is_visible("Lightly creased")
  expect tab.texts(css(".tally")) == ["1 wrong theory and 0 words from the clerk."]
}

test "he jumps from pose to pose if the browser asks for less motion, and otherwise he moves" {
  is_reduced = each(false, true)
  tab = open_tab("/?bill=1")
  tab.set_reduced_motion(is_reduced)
  tab.set_frame_rate(10)
  tab.click("Have him perform it")
  before = tab.attribute(css("#performer .trunks"), "transform")
  wait(400ms)
  expect (tab.attribute(css("#performer .trunks"), "transform") == before) == is_reduced
}
