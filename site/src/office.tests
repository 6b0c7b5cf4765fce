import json
import test_tabs { BrowserTab, TabStorageArea, css, open_blank_tab, open_tab }
import ./rules/clues { Remark }
import ./rules/findings { Finding }
import ./rules/ledger { Docket }
import ./screens/helpers
import ./screens/saved {
  key_of_ledger, key_of_spare_ledger, key_of_spare_lessons, key_of_worksheet, save_dockets,
  saved_ledger,
}
import ./screens/windows { laptop, open_in_window }

with test_tabs

// Bill 1's cards as they start, and what the clerk says of them.
const first_order: List<Pose> = [:archer, :flamingo, :teapot]
const first_remark = Remark.objection(:seen(Finding { panel: :left_cuff, mark: :wiped(:flamingo) }))

// A tab that's frozen, or in the back/forward cache, doesn't hear what another tab saves.
fn open_tab_that_missed(docket: Docket) -> BrowserTab {
  tab = open_tab("/?bill={docket.bill}")
  tab.store(:unsent, key_of_ledger, json.encode(Ledger { dockets: [docket] }), is_heard: false)
  tab
}

fn saved_dockets(tab: BrowserTab) -> List<Docket> {
  (saved_ledger(tab) else panic("nothing is saved")).dockets
}

test "a tab that missed a settlement doesn't take away its seal, its theory or its notes" {
  settled = Docket {
    bill: 1,
    theory: [:flamingo, :teapot, :archer],
    jottings: "Archer last",
    is_settled: true,
  }

  tab = open_tab_that_missed(settled)
  var expected = copy settled
  match each("jot", "arrange", "Ask the clerk", "Have him perform it") {
    "jot" => {
      tab.type("Your notes", "?")
      expected.jottings = "?"
    }
    "arrange" => {
      helpers.arrange(tab, ["Teapot"])
      expected.theory = [:teapot, :archer, :flamingo]
    }
    "Ask the clerk" => {
      tab.click("Ask the clerk")
      expected.remarks = [first_remark]
    }
    button => tab.click(button)
  }

  expect saved_dockets(tab) == [expected]
}

test "a tab that missed some wrong theories and hints adds its own to them" {
  missed = Docket { bill: 1, wrong_theories: 2, hints: 5 }
  tab = open_tab_that_missed(missed)
  (button, expected) = each(
    ("Have him perform it", Docket { ..missed, wrong_theories: 3, wrong_orders: [first_order] }),
    ("Ask the clerk", Docket { ..missed, hints: 6, remarks: [first_remark] }),
  )

  tab.click(button)
  expect saved_dockets(tab) == [expected]
}

test "a tab that missed a wrong theory and a remark isn't charged for either again" {
  // This also applies to the first order, though he wouldn't choose it first.
  heard = Remark.objection(:seen(Finding { panel: :right_cuff, mark: :survived(:archer) }))
  missed = Docket {
    bill: 1,
    wrong_theories: 1,
    hints: 1,
    wrong_orders: [first_order],
    remarks: [heard],
  }

  tab = open_tab_that_missed(missed)
  tab.click(each("Have him perform it", "Ask the clerk"))
  expect saved_dockets(tab) == [missed]
}

test "a saved remark that isn't true of the bill is never shown or repeated" {
  forged = Remark.objection(:seen(Finding { panel: :collar, mark: :scorch(Int.max_value()) }))
  tab = helpers.open_with_docket(Docket { bill: 1, remarks: [forged] })
  expect tab.count(css(".clerk")) == 0
  tab.click("Ask the clerk")
  expect tab.has_text(css(".clerk"), "So the Flamingo came before the Archer.")
}

// A browser that's killed may not have written these areas to disk.
fn crash(tab: BrowserTab) {
  areas: List<TabStorageArea> = [:local, :session, :device, :tab]
  for area in areas {
    for name in tab.stored_keys(area) { tab.store(area, name, none, is_heard: false) }
  }

  tab.reload()
}

test "notes, a theory and a seal outlast a browser that's killed" {
  tab = open_tab("/?bill=1")
  tab.type("Your notes", "Archer last")
  tab.click("Ask the clerk")
  helpers.arrange(tab, ["Flamingo", "Teapot"])
  tab.click("Have him perform it")
  crash(tab)
  expect tab.value("Your notes") == "Archer last"
  expect helpers.card_titles(tab) == ["Flamingo", "Teapot", "Archer"]
  expect tab.is_visible(css(".seal-silver"))
}

test "what an old release saved in local storage is still there, before and after the next entry" {
  is_open_already = each(false, true)
  tab = if is_open_already { open_tab("/?bill=1") } else { open_blank_tab() }
  tab.store(
    :local,
    key_of_ledger,
    `{"dockets":[{"bill":1,"theory":["teapot","archer","flamingo"],`
      + `"jottings":"Cuff?","wrong_theories":2,"hints":1},{"bill":2,"is_settled":true}]}`,
  )

  if not is_open_already { tab.visit("/?bill=1") }
  expect tab.value("Your notes") == "Cuff?"
  tab.click("Ask the clerk")
  expect saved_dockets(tab).sorted_by(docket => docket.bill) == [
    Docket {
      bill: 1,
      theory: [:teapot, :archer, :flamingo],
      jottings: "Cuff?",
      wrong_theories: 2,
      hints: 2,
      remarks: [first_remark],
    },
    Docket { bill: 2, is_settled: true },
  ]
}

test "a seal that an old tab adds to local storage is kept, and so are this tab's notes" {
  tab = open_tab("/?bill=1")
  tab.type("Your notes", "Cuff?")
  settled = Docket { bill: 1, theory: [:flamingo, :teapot, :archer], is_settled: true }
  tab.store(:local, key_of_ledger, json.encode(Ledger { dockets: [settled] }))
  expect tab.is_visible(css(".seal-gold"))
  tab.click("Ask the clerk")
  expect saved_dockets(tab) == [Docket { ..settled, jottings: "Cuff?", remarks: [:approval] }]
}

// A release that keeps only counts writes back the ledger with just the fields that it knows.
fn save_with_only_counts(tab: BrowserTab) {
  dockets = saved_dockets(tab).map(docket => Docket {
    ..docket,
    wrong_orders: [],
    remarks: [],
    taught_since: [],
    lessons: [],
  })

  save_dockets(tab, dockets)
}

test "help isn't charged again after a save in an old tab that keeps only counts" {
  tab = open_tab("/?bill=1")
  for _ in 0..2 {
    tab.click("Ask the clerk")
    tab.click("Have him perform it")
    save_with_only_counts(tab)
    tab.reload()
    expect tab.has_text(css(".clerk"), "So the Flamingo came before the Archer.")
  }

  expect saved_dockets(tab) == [Docket { bill: 1, wrong_theories: 1, hints: 1 }]
}

test "a ledger that can't be read is set aside, with the help that it had paid for" {
  tab = open_tab("/?bill=1")
  tab.click("Ask the clerk")
  tab.store(:unsent, key_of_ledger, "torn", is_heard: false)
  tab.reload()
  tab.type("Your notes", "?")
  expect tab.stored(:unsent, "{key_of_ledger}.unread") == "torn" and tab.count(css(".clerk")) == 0
  tab.click("Ask the clerk")
  expect saved_dockets(tab)
    == [Docket { bill: 1, jottings: "?", hints: 1, remarks: [first_remark] }]
}

test "a worksheet outlasts a browser that's killed, and a save in an old tab that keeps only counts" {
  tab = helpers.open_worksheet(1)
  helpers.cross(tab, ["Teapot 3"])
  tab.click("Ask the clerk")
  save_with_only_counts(tab)
  crash(tab)
  tab.click("Worksheet")
  expect helpers.crosses(tab) == ["Teapot 3"]
}

test "a worksheet that can't be read is set aside, and the bill's remark and counts are kept" {
  set_time_limit(120s)
  tab = open_in_window(1, laptop)
  tab.click("Ask the clerk")
  remark = tab.texts(css(".clerk q"))
  helpers.perform(tab)
  for label in ["Think again", "Worksheet", "Teapot 2", "Show me a step"] { tab.click(label) }
  tab.store(:unsent, key_of_worksheet(1), "torn", is_heard: false)
  tab.reload()
  tab.click("Worksheet")
  expect tab.count(css(".square")) == 9 and helpers.crosses(tab) == []
  expect remark.size == 1 and tab.texts(css(".clerk q")) == remark

  helpers.cross(tab, ["Archer 1"])
  tab.reload()
  tab.click("Worksheet")
  expect helpers.crosses(tab) == ["Archer 1"]
  expect tab.stored(:unsent, "{key_of_worksheet(1)}.unread") == "torn"
  expect helpers.settle(tab, helpers.first_answer)
    == "bronze seal: 1 wrong theory and 2 words from the clerk."
  expect tab.is_visible("Rumpled, but wearable")
}

test "a tab that missed a cross keeps it, through a change of its own and that change's undoing" {
  tab = helpers.open_worksheet(1)
  tab.store(:unsent, key_of_worksheet(1), `{"grid":{"struck":[["archer",0]]}}`, is_heard: false)
  helpers.place(tab, "Flamingo 1")
  expect helpers.crosses(tab) == ["Archer 1", "Flamingo 2", "Flamingo 3", "Teapot 1"]
  tab.click("Undo")
  expect helpers.crosses(tab) == ["Archer 1"]
}

test "the worksheet still works if nothing can be saved" {
  tab = helpers.open_worksheet(1)
  tab.set_storage_full(true)
  helpers.cross(tab, ["Teapot 3", "Archer 1", "Archer 2"])
  tab.click("Undo")
  expect helpers.crosses(tab) == ["Archer 1", "Teapot 3"]
}

test "a tab that missed a cross and a step asks about the newest grid, and isn't charged again" {
  missed = Docket { bill: 1, hints: 1, lessons: [:mistake((:teapot, 1))] }
  tab = open_tab_that_missed(missed)
  tab.click("Worksheet")
  tab.store(
    :unsent,
    key_of_worksheet(1),
    `{"grid":{"struck":[["archer",2],["teapot",1]]}}`,
    is_heard: false,
  )
  tab.click("Show me a step")
  expect tab.texts(css(".lesson q")) == ["Crossing out Teapot 2 was a mistake."]
  expect saved_dockets(tab) == [missed]
}

// A release without lessons writes back both the ledger and the spare ledger.
fn save_without_lessons(tab: BrowserTab) {
  dockets = saved_dockets(tab).map(docket => Docket { ..docket, taught_since: [], lessons: [] })
  for name in [key_of_ledger, key_of_spare_ledger] {
    tab.store(:unsent, name, json.encode(Ledger { dockets }))
  }
}

test "a step isn't charged again after a save in an old tab, with only counts or without lessons" {
  set_time_limit(120s)
  tab = helpers.open_worksheet(1)
  keeps_remarks = each(false, true)
  for _ in 0..2 {
    tab.click("Show me a step")
    helpers.cross(tab, ["Teapot 2"])
    tab.click("Show me a step")
    tab.click("Accept")
    if keeps_remarks { save_without_lessons(tab) } else { save_with_only_counts(tab) }
    tab.reload()
    tab.click("Worksheet")
  }

  expect saved_dockets(tab)
    == [Docket { bill: 1, hints: 2, remarks: if keeps_remarks { [first_remark] } else { [] } }]
}

test "a tab that missed both some help and an old tab's save takes that help from the spare copies" {
  counted = Docket { bill: 1, hints: 2 }
  helped = Docket { ..counted, remarks: [first_remark], lessons: [:bookkeeping] }
  tab = open_tab_that_missed(counted)
  for (key, spare) in [
    (key_of_spare_ledger, Docket { ..helped, lessons: [] }),
    (key_of_spare_lessons, helped),
  ] {
    tab.store(:unsent, key, json.encode(Ledger { dockets: [spare] }), is_heard: false)
  }

  tab.click("Ask the clerk")
  expect saved_dockets(tab) == [helped]
}
