// The ledger and the worksheets, as they're kept in the browser.
import storage
import ./rules/clues { Remarks }
import ./rules/ledger { Entry, Ledger }
import ./rules/poses { Pose }
import ./rules/repair { Copies, spare_ledger_of, spare_lessons_of }
import ./rules/steps { Steps }
import ./rules/worksheet { Change, Revision, Worksheet }

const ledger_key = "self-ironing-ledger"

// rules/repair.stet says which old release each of these copies guards against.
live local = storage.slot(ledger_key, Ledger {})
live spare_ledger = storage.slot("self-ironing-spare-ledger", Ledger {}, area: :unsent)
live spare_lessons = storage.slot("self-ironing-spare-lessons", Ledger {}, area: :unsent)

live copies = Copies {
  local: @local.value,
  spare_ledger: @spare_ledger.value,
  spare_lessons: @spare_lessons.value,
}

// The ledger starts from the local one, and is kept in an area that outlasts a browser that's
// killed.
live saved = storage.slot(ledger_key, @local.value, area: :unsent)

pub live ledger = @copies.repair(@saved.value)

pub fn arrange(bill: Int, theory: [Pose]) { enter(bill, :theory(theory)) }

pub fn jot(bill: Int, jottings: Str) { enter(bill, :jottings(jottings)) }

pub fn note_performance(bill: Int, order: [Pose], is_right: Bool) {
  enter(bill, :performance(order, is_right))
}

pub fn note_question(bill: Int, applying: Remarks) { enter(bill, :question(applying)) }

pub fn note_step(bill: Int, applying: Steps) { enter(bill, :step(applying)) }

// The entry goes in the newest ledger that's saved, since this tab's may be out of date.
fn enter(bill: Int, entry: Entry) {
  @spare_ledger.read_again()
  @spare_lessons.read_again()
  newest_copies = @copies
  @saved.change(it => {
    it = newest_copies.repair(it)
    it.enter(bill, entry)
  })

  if entry is :performance(_, _) | :question(_) | :step(_) {
    @spare_ledger.set(spare_ledger_of(@saved.value))
    @spare_lessons.set(spare_lessons_of(@spare_ledger.value))
  }
}

// One bill's worksheet, with this tab's changes to it. It isn't in the ledger, since a tab on any
// of the old releases would drop it from there.
pub helper workings(bill: Int, poses: [Pose]) {
  var revisions = List<Revision>()

  live slot = storage.slot("self-ironing-worksheet-{bill}", Worksheet {}, area: :unsent)
  pub live sheet = @slot.value
  pub live can_undo = not @revisions.is_empty()

  pub fn make(change: Change) {
    rows = copy poses
    revision = @slot.change(it => {
      before = copy it
      it.make(change, rows)
      Revision { before, after: it }
    })

    if revision.after != revision.before { @revisions.push(revision) }
  }

  pub fn read_again() { @slot.read_again() }

  pub fn undo() {
    revision = @revisions.pop() else return
    @slot.change(it => it.take_back(revision))
  }
}
