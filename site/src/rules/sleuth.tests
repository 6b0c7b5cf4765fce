// A second assessor, for the tests. He's told only what a player could read, and acts out every
// order. He imports nothing from the rules, so that a slip in them can't be his too.

// `cools` is how many shades the pose takes off the iron.
pub data Card { title: Text, irons: Text, scorches: Bool, creases: List<Text>, cools: Int }

// A panel's creases are named by their poses, from the bottom up. The darkest shade is 1.
pub data Sighting { panel: Text, creases: List<Text> = [], shade: Int? = none }

// A witness's words. The second pose's place, less the first's, is one of the gaps.
data Account { first: Int, second: Int, gaps: List<Int> }

// Every order of the cards' titles that would leave these marks, and bear out these quotations.
pub fn fitting_orders(cards: [Card], sightings: [Sighting], quotes: [Text]) -> List<List<Text>> {
  accounts = quotes.map(quote => understand(quote, cards))
  var order = List.filled_by(cards.size, index => Int(index))
  var fitting = List<List<Text>>()
  loop {
    if accounts.all(account => account.is_true_of(order))
        and sightings.all(seen => act_out(cards, order, seen.panel) == seen) {
      fitting.push(order.map(index => cards[index].title))
    }

    if not next_order(edit order) { return fitting }
  }
}

// What one panel looks like after the cards with these indexes.
pub fn act_out(cards: [Card], order: [Int], panel: Text) -> Sighting {
  var cloth = Sighting { panel }, shade = 1
  for index in order {
    card = cards[index]
    if card.irons == panel {
      cloth = Sighting { panel, shade: if card.scorches { shade } else { none } }
    }

    if card.creases.has(panel) { cloth.creases.push(card.title) }
    shade += card.cools
  }

  cloth
}

// Steps to the next order, as a dictionary would list them. Returns false after the last.
fn next_order(edit order: [Int]) -> Bool {
  for place in reverse 0..order.size {
    here = order[place]
    larger = order[place..].find_last_where(index => index > here) else continue
    order.swap(place, place + larger)
    order[place + 1..].reverse()
    return true
  }

  false
}

const deeds = [
  ("Owl", "turned his head right over"),
  ("Teapot", "poured"),
  ("Pretzel", "tied himself up"),
  ("Archer", "took aim"),
  ("Flamingo", "stood on one leg"),
  ("Limbo", "bent over backwards"),
  ("Magistrate", "sat down"),
  ("Scorpion", "stood on one hand"),
  ("Concertina", "folded up"),
  ("Bat", "went aloft"),
]

fn understand(quote: Str, cards: [Card]) -> Account {
  var mentions = List<(Int, Int)>()
  for index, card in cards {
    (_, deed) = deeds.first_where(((title, _)) => title == card.title) else panic("an unknown pose")
    if quote.find_bytes(deed) is some(at) { mentions.push((at, index)) }
    if quote.find_bytes("smelled {card.irons} ") is some(at) { mentions.push((at, index)) }
  }

  [(_, first), (_, second)] = mentions.sorted() else panic("a witness has to name two of the poses")
  Account { first, second, gaps: gaps_in(quote) }
}

fn gaps_in(quote: Str) -> List<Int> {
  if quote.contains(" before he ") { return [1, 2, 3, 4, 5, 6, 7] }
  if quote.contains("The very next thing") { return [1] }
  if quote.contains("back to back") { return [-1, 1] }
  if quote.contains("One trick in between") { return [-2, 2] }
  if quote.contains("ages apart") { return [-7, -6, -5, -4, -3, 3, 4, 5, 6, 7] }

  panic("these words don't say how the poses were placed")
}

fn Account.is_true_of(self, order: [Int]) -> Bool {
  first = order.find(@first) else panic("an order has every card")
  second = order.find(@second) else panic("an order has every card")
  @gaps.has(Int(second) - first)
}

test "with nothing to go on, the sleuth finds every order just once" {
  cards = List.filled_by(5, index => {
    Card { title: "{index}", irons: "", scorches: false, creases: [], cools: 1 }
  })

  orders = fitting_orders(cards, [], [])
  expect orders.size == 120 and Set.of(orders).size == 120
}
