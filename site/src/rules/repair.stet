// A tab that's still open on an old release saves in its own way. There are three kinds of old
// release, and a copy of the ledger to guard against each.
import ./ledger { Docket, Ledger }

pub data Copies {
  // A release that uses local storage keeps a ledger of its own there, and may yet add a seal to
  // it.
  local: Ledger,
  // A release that keeps only counts saves the ledger without its wrong orders, remarks and
  // lessons. It doesn't touch this copy.
  spare_ledger: Ledger,
  // A release without lessons drops them from both the ledger and the spare ledger. It doesn't
  // touch this copy.
  spare_lessons: Ledger,
}

// Only these bills can still be charged for, so only they need a spare copy.
pub fn spare_ledger_of(ledger: Ledger) -> Ledger {
  Ledger { dockets: ledger.dockets.filter(docket => not docket.is_settled) }
}

pub fn spare_lessons_of(spare_ledger: Ledger) -> Ledger {
  Ledger { dockets: spare_ledger.dockets.filter(docket => not docket.lessons.is_empty()) }
}

// The ledger that was saved, with what old tabs have dropped from it or left out of it.
pub fn Copies.repair(self, saved: Ledger) -> Ledger { @add_seals(@restore_help(saved)) }

// Puts back the wrong orders, remarks and lessons that have been dropped since the spare copies
// were made.
fn Copies.restore_help(self, ledger: Ledger) -> Ledger {
  claim every bill: Int {
    without(:lessons, without(:orders_and_remarks, result.docket(bill)))
      == without(:lessons, without(:orders_and_remarks, ledger.docket(bill)))
  }

  Ledger {
    dockets: ledger.dockets.map(docket => {
      with_remarks = restore(:orders_and_remarks, docket, @spare_ledger.docket(docket.bill))
      restore(:lessons, with_remarks, @spare_lessons.docket(docket.bill))
    }),
  }
}

// What a docket's counts were for, in the two parts that are put back from different copies.
type Help = orders_and_remarks | lessons

fn restore(help: Help, take docket: Docket, spare: Docket) -> Docket {
  claim if docket == without(help, spare) { result == spare }
  claim if docket != without(help, docket) { result == docket }

  // A docket that's behind the spare was started afresh, and hasn't paid for that help.
  if docket.wrong_theories < spare.wrong_theories or docket.hints < spare.hints { return docket }

  match help {
    :orders_and_remarks if docket.wrong_orders.is_empty() and docket.remarks.is_empty() => Docket {
      ..docket,
      wrong_orders: spare.wrong_orders,
      remarks: spare.remarks,
    }
    :lessons if docket.lessons.is_empty() => Docket { ..docket, lessons: spare.lessons }
    else => docket
  }
}

spec fn without(help: Help, docket: Docket) -> Docket {
  match help {
    :orders_and_remarks => Docket { ..docket, wrong_orders: [], remarks: [] }
    :lessons => Docket { ..docket, lessons: [] }
  }
}

// Adds the seals that were only earned in the local ledger, each with its theory.
fn Copies.add_seals(self, ledger: Ledger) -> Ledger {
  claim every bill: Int {
    keeps_seals(result.docket(bill), ledger.docket(bill), @local.docket(bill))
  }

  var joined = copy ledger
  for at, listed in @local.dockets {
    invariant every bill: Int {
      if @local.dockets[..at].any(docket => docket.bill == bill) {
        keeps_seals(joined.docket(bill), ledger.docket(bill), @local.docket(bill))
      } else {
        joined.docket(bill) == ledger.docket(bill)
      }
    }

    (ours, theirs) = (ledger.docket(listed.bill), @local.docket(listed.bill))
    if theirs.is_settled and not ours.is_settled {
      joined.file(Docket {
        ..theirs,
        jottings: ours.jottings,
        remarks: ours.remarks,
        taught_since: ours.taught_since,
        lessons: ours.lessons,
      })
    }
  }

  joined
}

spec fn keeps_seals(joined: Docket, ours: Docket, theirs: Docket) -> Bool {
  if ours.seal() is none and theirs.seal() is not none {
    joined.seal() == theirs.seal()
      and joined.jottings == ours.jottings
      and joined.remarks == ours.remarks
      and joined.lessons == ours.lessons
  } else {
    joined == ours
  }
}
