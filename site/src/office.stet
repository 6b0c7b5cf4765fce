// The ledger, as it's kept in the browser.
import storage
import ./rules/ledger { Entry, Ledger }
import ./rules/poses { Pose }

live saved = storage.slot("self-ironing-ledger", Ledger {})

pub live ledger = @saved.value

pub fn arrange(bill: Int, theory: [Pose]) { enter(bill, :theory(theory)) }

pub fn jot(bill: Int, jottings: Str) { enter(bill, :jottings(jottings)) }

pub fn note_performance(bill: Int, is_right: Bool) { enter(bill, :performance(is_right)) }

pub fn note_hint(bill: Int) { enter(bill, :hint) }

// The entry goes in the newest ledger that's saved, since this tab's may be out of date.
fn enter(bill: Int, entry: Entry) { @saved.change(it => it.enter(bill, entry)) }
