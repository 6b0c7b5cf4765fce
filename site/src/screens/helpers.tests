// Helpers that play the page, and read what it says.
import test_tabs { BrowserTab, css, open_tab }
import ../rules/ledger { Docket }
import ../rules/poses { Pose }
import ./saved { save_dockets }

// The poses whose creases are drawn in this part of the page, from the bottom one to the top.
pub fn creases_drawn(tab: BrowserTab, inside: Str) -> List<Text> {
  List.filled_by(tab.count(css("{inside} .crease")), index => {
    tab.attribute(css("{inside} :nth-child({index + 1} of .crease)"), "data-pose") else ""
  })
}

// The name of the panel that's there.
pub fn under_the_glass(tab: BrowserTab) -> Text {
  chosen = tab.texts(css(".glass [aria-selected=true]"))
  expect chosen.size == 1
  chosen[0]
}

pub fn has_his_back_to_me(tab: BrowserTab) -> Bool {
  tab.is_visible(css(".claimant [data-panel=tail]"))
}

pub fn card_titles(tab: BrowserTab) -> List<Text> { tab.texts(css(".cards h3")) }

// Moves the cards with the keyboard, until they start with these.
pub fn arrange(tab: BrowserTab, titles: [Str]) {
  for place, title in titles {
    from = card_titles(tab).find_where(it => it == title) else panic("there's no such card")
    if from == place { continue }

    tab.press_in("Move The {title}", "space")
    for _ in place..from { tab.press("left") }
    tab.press("space")
  }
}

pub fn perform(tab: BrowserTab) {
  tab.click("Have him perform it")
  tab.click("Skip to the end")
}

pub const first_answer = ["Flamingo", "Teapot", "Archer"]

// Has him perform the answer, and returns the seal in his verdict, with what it was given for.
pub fn settle(tab: BrowserTab, answer: [Str]) -> Text {
  arrange(tab, answer)
  perform(tab)
  "{tab.name_of(css(".settlement .rosette"))}: {tab.texts(css(".tally")).join("")}"
}

// Opens a bill with a theory already arranged, which is quicker than moving the cards.
pub fn open_with_theory(bill: Int, theory: [Pose]) -> BrowserTab {
  open_with_docket(Docket { bill, theory })
}

pub fn open_with_docket(docket: Docket) -> BrowserTab {
  tab = open_tab("/?bill={docket.bill}")
  save_dockets(tab, [docket])
  tab
}

pub fn open_worksheet(bill: Int) -> BrowserTab {
  tab = open_tab("/?bill={bill}")
  tab.click("Worksheet")
  tab
}

// The names of the squares, such as "Owl 2", that are said to be in this state.
pub fn squares_that_are(tab: BrowserTab, state: Str, inside: Str = ".worksheet") -> List<Text> {
  tab.texts(css("{inside} .square"))
    .filter(label => label.contains(state))
    .map(label => "{label.cut(',').0}")
}

pub fn crosses(tab: BrowserTab) -> List<Text> { squares_that_are(tab, "crossed out") }

pub fn square_named(tab: BrowserTab, name: Str) -> Text {
  tab.texts(css(".worksheet .square")).first_where(label => label.cut(',').0 == name)
    else panic("there's no such square")
}

// Crosses out each of the squares, or clears one that's crossed out already.
pub fn cross(tab: BrowserTab, names: [Str]) {
  for name in names { tab.click(square_named(tab, name)) }
}

pub fn place(tab: BrowserTab, name: Str) {
  tab.click("Place")
  tab.click(square_named(tab, name))
  tab.click("Cross out")
}

// These two leave the pins on top.
pub fn pin(tab: BrowserTab, first: Str, second: Str) {
  tab.click(css(".leaves [role=tab]:last-child"))
  tab.type("The earlier pose", first)
  tab.type("The later pose", second)
  tab.click("Pin it")
}

pub fn pins(tab: BrowserTab) -> List<Text> {
  tab.click(css(".leaves [role=tab]:last-child"))
  tab.texts(css(".finding"))
}
