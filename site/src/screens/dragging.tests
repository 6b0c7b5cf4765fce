// Dragging the cards, in windows where they wrap and the page has to scroll.
import random
import test_tabs { BoundingBox, BrowserTab, css, wait }
import ../rules/worksheet { Pin, Worksheet }
import ./helpers { card_titles, perform }
import ./saved { save_worksheet }
import ./windows { WindowSize, laptop, open_in_window, phone, shows_signposts }

with test_tabs

type Hand = finger | mouse

// A point of the window.
data Spot { x: F64, y: F64 }

fn middle_of(box: BoundingBox) -> Spot {
  Spot { x: box.x + box.width / 2.0, y: box.y + box.height / 2.0 }
}

// In a narrow window, the page ends up scrolled to them.
fn open_at_the_cards(bill: Int, window: WindowSize, hand: Hand) -> BrowserTab {
  tab = open_in_window(bill, window, has_touch: hand == :finger)
  tab.set_frame_rate(10)
  if shows_signposts(tab) { tab.click("Cards") }
  tab
}

fn Hand.lift(self, tab: BrowserTab, at: Spot) {
  table = tab.bounding_box(css(".cards"))
  match self {
    :finger => {
      tab.finger_down(css(".cards"), at.x - table.x, at.y - table.y)
      wait(600ms)
    }
    :mouse => {
      tab.point_at(css(".cards"), at.x - table.x, at.y - table.y)
      tab.pointer_down()
      for nudge in [6.0, 0.0] { @move(tab, Spot { ..at, x: at.x + nudge }) }
    }
  }
}

fn Hand.move(self, tab: BrowserTab, to: Spot) {
  table = tab.bounding_box(css(".cards"))
  match self {
    :finger => tab.finger_move(css(".cards"), to.x - table.x, to.y - table.y)
    :mouse => tab.point_at(css(".cards"), to.x - table.x, to.y - table.y)
  }
}

fn Hand.let_go(self, tab: BrowserTab) {
  if self == :finger { tab.finger_up() } else { tab.pointer_up() }
  wait(500ms)
}

// The places' numbers start at 1, as the cards' do.
fn middle_of_place(tab: BrowserTab, place: Int) -> Spot {
  middle_of(tab.bounding_box(css(".cards li:nth-child({place})")))
}

fn gap_is_at(tab: BrowserTab, place: Int) -> Bool {
  tab.count(css(".cards > .sortable-gap:nth-child({place} of :not(.lifted))")) == 1
}

fn how_far_scrolled(tab: BrowserTab) -> F64 { -tab.bounding_box(css("html")).y }

// Drags a card to the middle of another, and expects the page to stay still.
fn Hand.drag(self, tab: BrowserTab, from: Int, to: Int, pauses: Int = 0) {
  (start, end) = (middle_of_place(tab, from), middle_of_place(tab, to))
  scrolled = how_far_scrolled(tab)
  @lift(tab, start)
  for pause in 1..=pauses {
    share = F64(pause) / F64(pauses + 1)
    @move(tab, Spot {
      x: start.x + (end.x - start.x) * share,
      y: start.y + (end.y - start.y) * share,
    })

    wait(200ms)
    expect how_far_scrolled(tab) == scrolled
  }

  @move(tab, end)
  @let_go(tab)
  expect how_far_scrolled(tab) == scrolled
}

test "on a phone, a card from the short last row lands where it's dropped, slowly or quickly" {
  set_time_limit(120s)
  (bill, last, order) = each(
    (7, 7, "Archer, Bat, Flamingo, Limbo, Magistrate, Teapot, Owl"),
    (2, 4, "Archer, Concertina, Teapot, Pretzel"),
  )

  tab = open_at_the_cards(bill, phone, :finger)
  Hand.finger.drag(tab, last, last - 1, pauses: each(0, 5))
  expect card_titles(tab).join(", ") == order
  tab.reload()
  expect card_titles(tab).join(", ") == order
}

test "the gap rests under a mouse that moves a pixel to and fro, and the card lands there" {
  set_time_limit(120s)
  tab = open_at_the_cards(12, (800, 900), :mouse)
  fifth = middle_of_place(tab, 5)
  Hand.mouse.lift(tab, middle_of_place(tab, 8))
  for wobble in [0.0, 1.0, 0.0, -1.0, 0.0] {
    Hand.mouse.move(tab, Spot { ..fifth, x: fifth.x + wobble })
    expect gap_is_at(tab, 5)
  }

  Hand.mouse.let_go(tab)
  expect card_titles(tab).join(", ")
    == "Archer, Bat, Concertina, Limbo, Scorpion, Magistrate, Owl, Pretzel"
}

test "three drags on a phone settle bill 7 with gold" {
  set_time_limit(120s)
  tab = open_at_the_cards(7, phone, :finger)
  for (from, to) in [(1, 7), (2, 1), (3, 5)] { Hand.finger.drag(tab, from, to) }
  expect card_titles(tab).join(", ") == "Flamingo, Bat, Magistrate, Owl, Limbo, Teapot, Archer"
  perform(tab)
  expect tab.is_visible("Claim settled") and tab.is_visible(css(".seal-gold"))
}

fn shows_lifted_card_at(tab: BrowserTab, spot: Spot) -> Bool {
  middle = middle_of(tab.bounding_box(css(".lifted .pose-card")))
  (middle.x - spot.x).abs() < 1.0 and (middle.y - spot.y).abs() < 1.0
}

test "a dragged card stays under the hand from the lift to the drop, on a page that's scrolled" {
  set_time_limit(120s)
  (bill, window, hand, order) = each(
    (1, phone, Hand.finger, "Flamingo, Archer, Teapot"),
    (12, (820, 1180), Hand.finger, "Bat, Archer, Concertina"),
    (12, (800, 900), Hand.mouse, "Bat, Archer, Concertina"),
  )

  tab = open_at_the_cards(bill, window, hand)
  (start, end) = (middle_of_place(tab, 1), middle_of_place(tab, 2))
  hand.lift(tab, start)
  expect how_far_scrolled(tab) > 500.0 and shows_lifted_card_at(tab, start)
  for spot in [Spot { x: start.x + 50.0, y: start.y - 30.0 }, end] {
    hand.move(tab, spot)
    expect shows_lifted_card_at(tab, spot)
  }

  hand.let_go(tab)
  expect card_titles(tab)[..3].join(", ") == order
}

// A card that's held this near the window's top or bottom scrolls the page.
const edge = 70.0

// The cards lie in one, two, three and four rows, of which the last may be full or short.
const window_sizes = [
  (320, 568), (360, 740), (390, 800), (560, 900), (600, 650), (800, 390), (800, 900), (820, 1180),
  (1180, 820), (1366, 650),
]

// From three poses to eight.
const bills = [1, 2, 4, 5, 7, 12]

test "in any window, from any grip, a card follows the hand, and lands where the gap has rested" {
  set_time_limit(120s)
  seed = each(0..20)
  var rng = random.new(seed)
  window = window_sizes[seed / 2]
  hand = Hand.all[seed % 2]
  tab = open_at_the_cards(bills[if hand == :finger { rng.below(6) } else { 5 }], window, hand)
  var order = card_titles(tab)
  for _ in 0..4 {
    (places, scrolled) = (tab.bounding_boxes(css(".cards li")), how_far_scrolled(tab))
    reachable = List.filled_by(places.size, index => index).filter(index => {
      edge < middle_of(places[index]).y - 30.0
        and middle_of(places[index]).y + 30.0 < F64(window.1) - edge
    })

    (from, to) = (reachable[rng.below(reachable.size)], reachable[rng.below(reachable.size)])
    (card, end) = (places[from], middle_of(places[to]))
    grip = Spot {
      x: card.x + 8.0 + (card.width - 16.0) * rng.float(),
      y: middle_of(card).y + 60.0 * rng.float() - 30.0,
    }

    hand.lift(tab, grip)
    for wobble in [0.0, 1.0] {
      hand.move(tab, Spot { ..end, x: end.x + wobble })
      wait(300ms)
      expect gap_is_at(tab, to + 1) and how_far_scrolled(tab) == scrolled
      expect shows_lifted_card_at(tab, Spot {
        x: middle_of(card).x + end.x + wobble - grip.x,
        y: middle_of(card).y + end.y - grip.y,
      })
    }

    hand.let_go(tab)
    order.insert(to, order.remove(from))
    expect card_titles(tab) == order
    expect tab.bounding_boxes(css(".cards li")) == places and how_far_scrolled(tab) == scrolled
  }

  tab.reload()
  expect card_titles(tab) == order
}

// At these widths a pin's slip is at its narrowest, so that its words wrap.
test "a pin that the dragged card breaks doesn't move the cards or the page" {
  set_time_limit(120s)
  tab = open_at_the_cards(12, (each(484, 710, 930), 1180), :mouse)
  var sheet = Worksheet {}
  sheet.make(:pin(Pin { first: :concertina, second: :magistrate }), [:concertina, :magistrate])
  save_worksheet(tab, 12, sheet)
  tab.click("Cards")
  places = tab.bounding_boxes(css(".cards li"))
  Hand.mouse.drag(tab, 5, 2)
  expect tab.count(css(".pinboard .broken")) == 1 and tab.bounding_boxes(css(".cards li")) == places
}

test "a card that's held at the window's edge scrolls the page to the places beyond it" {
  set_time_limit(120s)
  tab = open_at_the_cards(12, (320, 568), :finger)
  first = middle_of_place(tab, 1)
  Hand.finger.lift(tab, first)
  Hand.finger.move(tab, Spot { ..first, y: 560.0 })
  wait(2s)
  expect shows_lifted_card_at(tab, Spot { ..first, y: 560.0 })
  Hand.finger.move(tab, middle_of(tab.bounding_box(css(".cards > :nth-child(8 of :not(.lifted))"))))
  Hand.finger.let_go(tab)
  expect card_titles(tab).last() == "Archer"
}

test "in any window, a card that's lifted by its handle or by the keys shows in its gap" {
  set_time_limit(120s)
  tab = open_at_the_cards(12, each(window_sizes), :mouse)
  for is_by_handle in [true, false] {
    if is_by_handle {
      tab.click("Move The Archer")
    } else {
      tab.press_in("Move The Archer", "space")
    }

    tab.press("right")
    wait(300ms)
    expect shows_lifted_card_at(tab, middle_of(tab.bounding_box(css(".sortable-gap"))))
    tab.press("escape")
  }
}

test "a card stays under the mouse if the window changes shape during the drag" {
  set_time_limit(120s)
  (width, height) = each((820, 1180), (390, 800))
  tab = open_at_the_cards(1, laptop, :mouse)
  Hand.mouse.lift(tab, middle_of_place(tab, 1))
  tab.resize(width, height)
  third = middle_of(tab.bounding_box(css(".cards > :nth-child(3 of :not(.lifted))")))
  Hand.mouse.move(tab, third)
  expect shows_lifted_card_at(tab, third)

  // On the phone the places are a third of the card's width, which README.md gives as a limit.
  gap = [1, 2, 3].first_where(place => gap_is_at(tab, place)) else panic("there's a gap")
  expect gap == 3 or width == 390
  Hand.mouse.let_go(tab)
  expect card_titles(tab)[gap - 1] == "Archer"
}
