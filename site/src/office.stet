// The ledger, as it's kept in the browser.
import storage
import ./rules/ledger { Docket, Ledger }
import ./rules/poses { Pose }

live saved = storage.slot("self-ironing-ledger", Ledger {})

pub live ledger = @saved.value

pub fn arrange(bill: Int, theory: [Pose]) { file(Docket { ..@ledger.docket(bill), theory }) }

pub fn jot(bill: Int, jottings: Str) { file(Docket { ..@ledger.docket(bill), jottings }) }

pub fn note_performance(bill: Int, is_right: Bool) {
  var docket = @ledger.docket(bill)
  docket.note_performance(is_right)
  file(docket)
}

pub fn note_hint(bill: Int) {
  var docket = @ledger.docket(bill)
  docket.note_hint()
  file(docket)
}

fn file(docket: Docket) { @saved.change(it => it.file(docket)) }
