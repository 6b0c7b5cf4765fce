import test_tabs { BrowserTab, css, open_tab, wait }
import ./helpers { arrange, card_titles, open_with_theory, perform }
import ./saved { key_of_ledger }
import ./windows { open_in_window }

with test_tabs

test "each card says what its pose does, and highlights the panel under the glass" {
  tab = open_tab("/?bill=4")
  expect card_titles(tab) == ["Archer", "Concertina", "Flamingo", "Limbo", "Owl"]
  expect tab.texts(css(".cards li:nth-child(4) p"))
    == ["Irons & scorches front", "Creases yoke, back, tail"]
  expect tab.texts(css(".cards li:has(.inspected) h3")) == ["Archer", "Flamingo"]
}

test "a card can be dragged to another place" {
  tab = open_tab("/?bill=1")
  tab.drag(css(".cards h3", text: "Teapot"), css(".cards li:first-child .place"))
  expect card_titles(tab) == ["Teapot", "Archer", "Flamingo"]
  expect tab.texts(css(".cards .place")) == ["1", "2", "3"]
}

test "a move that's abandoned changes nothing" {
  tab = open_tab("/?bill=1")
  tab.press_in("Move The Teapot", "space")
  tab.press("left")
  tab.press("escape")
  expect card_titles(tab) == ["Archer", "Flamingo", "Teapot"]
}

test "each bill keeps its own theory, even after a reload" {
  tab = open_tab("/?bill=1")
  arrange(tab, ["Teapot", "Flamingo"])
  tab.visit("/?bill=2")
  expect card_titles(tab) == ["Archer", "Concertina", "Pretzel", "Teapot"]
  tab.visit("/?bill=1")
  tab.reload()
  expect card_titles(tab) == ["Teapot", "Flamingo", "Archer"]
}

test "a saved theory with the wrong poses is ignored" {
  tab = open_tab("/?bill=1")
  tab.store(
    :unsent,
    key_of_ledger,
    `{"dockets":[{"bill":1,"theory":["teapot","archer","flamingo"]}]}`,
  )
  expect card_titles(tab) == ["Teapot", "Archer", "Flamingo"]
  tab.store(:unsent, key_of_ledger, `{"dockets":[{"bill":1,"theory":["teapot","archer","bat"]}]}`)
  expect card_titles(tab) == ["Archer", "Flamingo", "Teapot"]
}

test "a card can be moved by its handle and then its new place, without dragging" {
  tab = open_tab("/?bill=1")
  tab.click("Move The Teapot")
  tab.click(css(".cards h3", text: "Archer"))
  expect card_titles(tab) == ["Teapot", "Archer", "Flamingo"]
}

fn open_with_teapot_lifted() -> BrowserTab {
  tab = open_with_theory(1, [:flamingo, :archer, :teapot])
  tab.press_in("Move The Teapot", "space")
  tab.press("left")
  tab
}

test "he performs a lifted card where it's shown, and that theory is saved" {
  tab = open_with_teapot_lifted()
  perform(tab)
  expect tab.is_visible("Claim settled") and tab.is_visible(css(".seal-gold"))
  tab.reload()
  expect card_titles(tab) == ["Flamingo", "Teapot", "Archer"]
}

test "he performs a lifted card where it's shown, even if nothing can be saved" {
  tab = open_with_teapot_lifted()
  tab.set_storage_full(true)
  perform(tab)
  expect tab.is_visible("Claim settled")
}

test "the clerk judges a lifted card where it's shown, and it stays there" {
  tab = open_with_teapot_lifted()
  tab.click("Ask the clerk")
  expect tab.texts(css(".clerk q")) == ["I can find nothing against it."]
  expect card_titles(tab) == ["Flamingo", "Teapot", "Archer"]
  expect not tab.screen().contains("Canceled")
}

test "the clerk judges the old order if the move was abandoned first" {
  tab = open_with_teapot_lifted()
  tab.press("escape")
  expect tab.screen().contains("Canceled")
  tab.click("Ask the clerk")
  expect card_titles(tab) == ["Flamingo", "Archer", "Teapot"]
  expect tab.has_text(css(".clerk"), "So the Teapot came before the Archer.")
}

// The titles from left to right on the screen. While a card is lifted, the document's order
// differs.
fn titles_as_they_lie(tab: BrowserTab) -> List<Text> {
  card_titles(tab).sorted_by(title => tab.bounding_box(css(".cards h3", text: title)).x)
}

type Grip = space | handle | mouse
type Press = click | tap | enter | script

// Moves a card to another's place, and doesn't let go of it.
fn carry(tab: BrowserTab, grip: Grip, from: Int, to: Int) {
  title = card_titles(tab)[from]
  match grip {
    :space => tab.press_in("Move The {title}", "space")
    :handle => tab.tap("Move The {title}")
    :mouse => {
      places = tab.bounding_boxes(css(".cards li"))
      row = tab.bounding_box(css(".cards"))
      tab.point_at(css(".cards"), places[from].x - row.x + 40.0, 60.0)
      tab.pointer_down()
      tab.point_at(css(".cards"), places[from].x - row.x + 60.0, 60.0)
      tab.point_at(css(".cards"), places[to].x - row.x + 40.0, 60.0)
    }
  }

  if grip != :mouse {
    for _ in 0..(to - from).abs() {
      tab.press(if to < from { "left" } else { "right" })
    }
  }

  wait(300ms)
}

test "however a card is held and a button is pressed, the order that shows is judged and saved" {
  set_time_limit(120s)
  (grip, press) = each(
    (Grip.space, Press.click),
    (Grip.space, Press.tap),
    (Grip.space, Press.script),
    (Grip.handle, Press.click),
    (Grip.handle, Press.tap),
    (Grip.handle, Press.enter),
    (Grip.mouse, Press.enter),
  )

  button = each("Have him perform it", "Ask the clerk")
  tab = open_in_window(1, (1280, 800), has_touch: true)
  tab.set_reduced_motion(true)
  tab.set_frame_rate(10)
  for (from, to) in [(2, 1), (2, 0), (1, 2)] {
    before = card_titles(tab)
    carry(tab, grip, from, to)
    shown = titles_as_they_lie(tab)
    expect shown[to] == before[from]
    is_right = shown == ["Flamingo", "Teapot", "Archer"]

    match press {
      :click => tab.click(button)
      :tap => tab.tap(button)
      :enter => tab.press_in(button, "enter")
      :script => tab.fire_event(button, "click")
    }

    if grip == :mouse { tab.pointer_up() }
    expect titles_as_they_lie(tab) == shown
    expect tab.count(css(".cards [aria-pressed=true]")) == 0
    if button == "Ask the clerk" {
      expect tab.has_text(css(".clerk"), "I can find nothing against it.") == is_right
    } else {
      tab.click("Skip to the end")
      expect tab.is_visible("Claim settled") == is_right
      tab.click(if is_right { "Look again" } else { "Think again" })
    }

    expect card_titles(tab) == shown
  }

  tab.reload()
  expect card_titles(tab) == ["Flamingo", "Teapot", "Archer"]
}

test "while a card is lifted, each card's number is its place on the table" {
  tab = open_with_teapot_lifted()
  expect card_titles(tab) == ["Flamingo", "Archer", "Teapot"]
  expect tab.texts(css(".cards .place")) == ["1", "3", "2"]
}
