// The ledger and the worksheets, as they're kept in the browser.
import storage
import ./rules/clues { Remarks }
import ./rules/ledger { Entry, Ledger }
import ./rules/poses { Pose }
import ./rules/steps { Steps }
import ./rules/worksheet { Change, Revision, Worksheet }

const ledger_key = "self-ironing-ledger"

// Earlier releases kept the ledger here, and a tab that's still open on one may yet add a seal.
live earlier = storage.slot(ledger_key, Ledger {})

// This area outlasts a browser that's killed.
live saved = storage.slot(ledger_key, @earlier.value, area: :unsent)

// A tab on an earlier release drops what the counts were for when it saves, so that's kept here
// too.
live spare = storage.slot("self-ironing-spare-ledger", Ledger {}, area: :unsent)

// A tab on the last release drops the lessons from that copy as well.
live spare_lessons = storage.slot("self-ironing-spare-lessons", Ledger {}, area: :unsent)

pub live ledger =
  @saved.value.with_help_of(@spare.value, @spare_lessons.value).with_seals_of(@earlier.value)

pub fn arrange(bill: Int, theory: [Pose]) { enter(bill, :theory(theory)) }

pub fn jot(bill: Int, jottings: Str) { enter(bill, :jottings(jottings)) }

pub fn note_performance(bill: Int, order: [Pose], is_right: Bool) {
  enter(bill, :performance(order, is_right))
}

pub fn note_question(bill: Int, applying: Remarks) { enter(bill, :question(applying)) }

pub fn note_step(bill: Int, applying: Steps) { enter(bill, :step(applying)) }

// The entry goes in the newest ledger that's saved, since this tab's may be out of date.
fn enter(bill: Int, entry: Entry) {
  @spare.read_again()
  @spare_lessons.read_again()
  (spare_ledger, lessons, earlier_ledger) = (@spare.value, @spare_lessons.value, @earlier.value)
  @saved.change(it => {
    it = it.with_help_of(spare_ledger, lessons).with_seals_of(earlier_ledger)
    it.enter(bill, entry)
  })

  if entry is :performance(_, _) | :question(_) | :step(_) {
    @spare.set(@saved.value.unsettled())
    @spare_lessons.set(@spare.value.having_lessons())
  }
}

// One bill's worksheet, with this tab's changes to it. It isn't in the ledger, since a tab on an
// earlier release would drop it from there.
pub helper workings(bill: Int, poses: [Pose]) {
  var revisions = List<Revision>()

  live slot = storage.slot("self-ironing-worksheet-{bill}", Worksheet {}, area: :unsent)
  pub live sheet = @slot.value
  pub live can_undo = not @revisions.is_empty()

  pub fn make(change: Change) {
    rows = copy poses
    revision = @slot.change(it => {
      before = copy it
      it.make(change, rows)
      Revision { before, after: it }
    })

    if revision.after != revision.before { @revisions.push(revision) }
  }

  pub fn read_again() { @slot.read_again() }

  pub fn undo() {
    revision = @revisions.pop() else return
    @slot.change(it => it.take_back(revision))
  }
}
