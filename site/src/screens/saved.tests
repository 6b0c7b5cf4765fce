// Helpers that read and write what the page has saved. The keys are written out here, and not taken
// from office.stet, so that a test fails if one of them changes.
import json
import test_tabs { BrowserTab }
import ../rules/ledger { Docket, Ledger }
import ../rules/worksheet { Worksheet }

pub const key_of_ledger = "self-ironing-ledger"
pub const key_of_spare_ledger = "self-ironing-spare-ledger"
pub const key_of_spare_lessons = "self-ironing-spare-lessons"

pub fn key_of_worksheet(bill: Int) -> Text { "self-ironing-worksheet-{bill}" }

pub fn all_that_is_saved(tab: BrowserTab) -> List<Text?> {
  tab.stored_keys(:unsent).map(key => tab.stored(:unsent, key))
}

// This is none until a ledger has been saved.
pub fn saved_ledger(tab: BrowserTab) -> Ledger? {
  json.decode<Ledger>(try tab.stored(:unsent, key_of_ledger))
}

// The page hears these two as it would a save in another tab.
pub fn save_dockets(tab: BrowserTab, dockets: [Docket]) {
  tab.store(:unsent, key_of_ledger, json.encode(Ledger { dockets }))
}

pub fn save_worksheet(tab: BrowserTab, bill: Int, sheet: Worksheet) {
  tab.store(:unsent, key_of_worksheet(bill), json.encode(sheet))
}
