import test_tabs { BrowserTab, css, open_tab }
import ./helpers { arrange, card_titles, open_with_theory, perform }

with test_tabs

test "each card says what its pose does, and highlights the panel under the glass" {
  tab = open_tab("/?bill=4")
  expect card_titles(tab) == ["Archer", "Concertina", "Flamingo", "Limbo", "Owl"]
  expect tab.texts(css(".cards li:nth-child(4) p"))
    == ["Irons & scorches front", "Creases yoke, back, tail"]
  expect tab.texts(css(".cards li:has(.inspected) h3")) == ["Archer", "Flamingo"]
}

test "a card can be dragged to another place" {
  tab = open_tab("/?bill=1")
  tab.drag(css(".cards h3", text: "Teapot"), css(".cards li:first-child .place"))
  expect card_titles(tab) == ["Teapot", "Archer", "Flamingo"]
  expect tab.texts(css(".cards .place")) == ["1", "2", "3"]
}

test "a move that's abandoned changes nothing" {
  tab = open_tab("/?bill=1")
  tab.press_in("Move The Teapot", "space")
  tab.press("left")
  tab.press("escape")
  expect card_titles(tab) == ["Archer", "Flamingo", "Teapot"]
}

test "each bill keeps its own theory, even after a reload" {
  tab = open_tab("/?bill=1")
  arrange(tab, ["Teapot", "Flamingo"])
  tab.visit("/?bill=2")
  expect card_titles(tab) == ["Archer", "Concertina", "Pretzel", "Teapot"]
  tab.visit("/?bill=1")
  tab.reload()
  expect card_titles(tab) == ["Teapot", "Flamingo", "Archer"]
}

test "a saved theory with the wrong poses is ignored" {
  tab = open_tab("/?bill=1")
  tab.store(
    :unsent,
    "self-ironing-ledger",
    `{"dockets":[{"bill":1,"theory":["teapot","archer","flamingo"]}]}`,
  )
  expect card_titles(tab) == ["Teapot", "Archer", "Flamingo"]
  tab.store(
    :unsent,
    "self-ironing-ledger",
    `{"dockets":[{"bill":1,"theory":["teapot","archer","bat"]}]}`,
  )
  expect card_titles(tab) == ["Archer", "Flamingo", "Teapot"]
}

test "a card can be moved by its handle and then its new place, without dragging" {
  tab = open_tab("/?bill=1")
  tab.click("Move The Teapot")
  tab.click(css(".cards h3", text: "Archer"))
  expect card_titles(tab) == ["Teapot", "Archer", "Flamingo"]
}

fn open_with_teapot_lifted() -> BrowserTab {
  tab = open_with_theory(1, [:flamingo, :archer, :teapot])
  tab.press_in("Move The Teapot", "space")
  tab.press("left")
  tab
}

test "he performs a lifted card where it's shown, and that theory is saved" {
  tab = open_with_teapot_lifted()
  perform(tab)
  expect tab.is_visible("Claim settled") and tab.is_visible(css(".seal-gold"))
  tab.reload()
  expect card_titles(tab) == ["Flamingo", "Teapot", "Archer"]
}

test "the clerk judges a lifted card where it's shown, and it stays there" {
  tab = open_with_teapot_lifted()
  tab.click("Ask the clerk")
  expect tab.texts(css(".clerk q")) == ["I can find nothing against it."]
  expect card_titles(tab) == ["Flamingo", "Teapot", "Archer"]
  expect not tab.screen().contains("Canceled")
}

test "the clerk judges the old order if the move was abandoned first" {
  tab = open_with_teapot_lifted()
  tab.press("escape")
  expect tab.screen().contains("Canceled")
  tab.click("Ask the clerk")
  expect card_titles(tab) == ["Flamingo", "Archer", "Teapot"]
  expect tab.has_text(css(".clerk"), "So the Teapot came before the Archer.")
}
