// What a player is charged for wrong theories and for the clerk's remarks.
import random
import test_tabs { BrowserTab, css, open_tab }
import ../rules/ledger { Ledger }
import ../rules/poses { Pose }
import ./helpers { arrange, first_answer, perform, settle }
import ./saved { key_of_ledger, save_dockets, saved_ledger }

with test_tabs

// The remark that's on show.
fn remark(tab: BrowserTab) -> Text? { tab.texts(css(".clerk q")).first() }

fn ask_about(tab: BrowserTab, titles: [Str]) -> Text {
  arrange(tab, titles)
  tab.click("Ask the clerk")
  remark(tab) else panic("the clerk always answers")
}

fn perform_wrongly(tab: BrowserTab, titles: [Str]) {
  arrange(tab, titles)
  perform(tab)
  expect tab.is_visible("Not the same shirt")
  tab.click("Think again")
}

test "a remark is still on show after a reload or another bill, and is free to hear again" {
  set_time_limit(120s)
  tab = open_tab("/?bill=1")
  first = ask_about(tab, [])
  expect first.ends_with("So the Flamingo came before the Archer.")
  tab.reload()
  expect remark(tab) == first
  expect ask_about(tab, []) == first
  tab.visit("/?bill=2")
  expect remark(tab) is none
  tab.back()
  expect remark(tab) == first
  expect ask_about(tab, []) == first
  expect settle(tab, first_answer) == "silver seal: 0 wrong theories and 1 word from the clerk."
}

test "the clerk repeats a remark that applies, before he sells a new one" {
  set_time_limit(120s)
  tab = open_tab("/?bill=1")
  first = ask_about(tab, ["Flamingo", "Archer"])
  expect first.ends_with("So the Teapot came before the Archer.")
  expect ask_about(tab, ["Teapot", "Flamingo"]).ends_with("So the Flamingo came before the Teapot.")
  expect ask_about(tab, ["Archer", "Flamingo"]) == first
  expect settle(tab, first_answer) == "silver seal: 0 wrong theories and 2 words from the clerk."
}

test "a wrong theory counts once, though it's performed in another tab or after a reload" {
  set_time_limit(120s)
  tab = open_tab("/?bill=1")
  perform_wrongly(tab, ["Archer", "Flamingo"])
  perform_wrongly(tab, ["Teapot", "Archer"])
  perform_wrongly(open_tab("/?bill=1"), ["Archer", "Flamingo"])
  tab.reload()
  perform_wrongly(tab, ["Teapot", "Archer"])
  if each(false, true) {
    perform_wrongly(tab, ["Flamingo", "Archer"])
    expect settle(tab, first_answer) == "bronze seal: 3 wrong theories and 0 words from the clerk."
  } else {
    expect settle(tab, first_answer) == "silver seal: 2 wrong theories and 0 words from the clerk."
  }
}

test "counts from before help was remembered stay as they are, and later help adds to them" {
  set_time_limit(120s)
  tab = open_tab("/?bill=1")
  tab.store(
    :unsent,
    key_of_ledger,
    `{"dockets":[{"bill":2,"theory":["teapot","concertina","pretzel","archer"],"jottings":"",`
      + `"wrong_theories":0,"hints":3,"is_settled":true},{"bill":1,"theory":[],`
      + `"jottings":"Cuff?","wrong_theories":2,"hints":0,"is_settled":false}]}`,
  )

  tab.reload()
  for _ in 0..2 { perform_wrongly(tab, ["Archer", "Flamingo"]) }
  expect tab.value("Your notes") == "Cuff?"
  expect settle(tab, first_answer) == "bronze seal: 3 wrong theories and 0 words from the clerk."
  tab.visit("/?bill=2")
  expect settle(tab, []) == "bronze seal: 0 wrong theories and 3 words from the clerk."
}

type Order = Int where 0 <= it < 6
type PlayerMove = ask(Order) | perform(Order) | rearrange(Order) | reload | other_tab | other_bill

// A page is too slow to try hundreds of generated lists, so a few long sessions are drawn by seed.
fn draw_session(seed: Int) -> List<PlayerMove> {
  var rng = random.new(seed)
  List.filled_by(16, _ => {
    order = rng.below(6)
    moves: List<PlayerMove> = [
      :ask(order),
      :ask(order),
      :perform(order),
      :perform(order),
      :rearrange(order),
      :reload,
      :other_tab,
      :other_bill,
    ]
    moves[rng.below(moves.size)]
  })
}

// Every order of bill 1. The first is its answer.
const orders: List<List<Text>> = [
  ["Flamingo", "Teapot", "Archer"],
  ["Flamingo", "Archer", "Teapot"],
  ["Teapot", "Flamingo", "Archer"],
  ["Teapot", "Archer", "Flamingo"],
  ["Archer", "Flamingo", "Teapot"],
  ["Archer", "Teapot", "Flamingo"],
]

// This goes by the remark's own words, and not by the rules.
fn applies(words: Str, order: Order) -> Bool {
  if words == "I can find nothing against it." { return order == 0 }

  titles = orders[order]
  any later in 0..3 {
    any earlier in 0..later {
      words.ends_with("So the {titles[later]} came before the {titles[earlier]}.")
    }
  }
}

// Changes just the saved theory of bill 1, which is far quicker than moving the cards.
fn lay_out(tab: BrowserTab, order: Order) {
  var ledger = saved_ledger(tab) else Ledger {}
  ledger.enter(1, :theory(orders[order].filter_map(title => Pose.from_name(title.lower_ascii()))))
  save_dockets(tab, ledger.dockets)
}

test "in any session, each different wrong theory and remark counts exactly once" {
  set_time_limit(120s)
  moves = draw_session(each(0..12))
  var tabs = [open_tab("/?bill=1"), open_tab("/?bill=1")]
  var order: Order = 4, last_remark: Text? = none
  var wrong = Set<Int>(), heard = Set<Text>(), owed: (Int, Int)? = none
  for move in moves + [PlayerMove.perform(0)] {
    tab = copy tabs[0]
    if move is :ask(next) | :perform(next) | :rearrange(next) {
      order = next
      lay_out(tab, order)
    }

    match move {
      :ask(_) => {
        tab.click("Ask the clerk")
        words = remark(tab) else panic("the clerk always answers")
        expect applies(words, order)
        expect heard.has(words) or not heard.any(earlier => applies(earlier, order))
        if last_remark is some(last) and applies(last, order) { expect words == last }
        heard.add(words)
        last_remark = words
      }
      :perform(_) if order == 0 => {
        (theories, remarks) = owed else (Int(wrong.size), Int(heard.size))
        owed = (theories, remarks)
        perform(tab)
        expect tab.texts(css(".tally"))[0].words().filter_map(word => word.to_int())
          == [theories, remarks]
        tab.click("Look again")
      }
      :perform(_) => {
        perform_wrongly(tab, [])
        wrong.add(order)
      }
      :rearrange(_) => {}
      :reload => tab.reload()
      :other_tab => tabs.reverse()
      :other_bill => {
        tab.visit("/?bill=2")
        tab.click("Ask the clerk")
        tab.click("Have him perform it")
        tab.visit("/?bill=1")
      }
    }

    on_show = if last_remark is some(words) and applies(words, order) { last_remark } else { none }
    for either in tabs { expect remark(either) == on_show }
  }
}
