// The assessor's record of each bill.
import json { Json }
import ./case { Case }
import ./links { is_order_of }
import ./poses { Pose }

pub data Docket {
  bill: Int,
  theory: List<Pose> = [],
  jottings: Text = "",
  wrong_theories: Int = 0,
  hints: Int = 0,
  is_settled: Bool = false,
}

pub data Ledger { dockets: List<Docket> = [] }

Ledger is Json

pub fn Ledger.docket(self, bill: Int) -> Docket {
  claim result.bill == bill
  claim if @dockets.any(docket => docket.bill == bill) {
    @dockets.has(result)
  } else {
    not result.is_settled and result.wrong_theories == 0 and result.hints == 0
  }

  @dockets.first_where(docket => docket.bill == bill) else Docket { bill }
}

pub type Entry = theory(List<Pose>) | jottings(Text) | performance(is_right: Bool) | hint

pub fn Ledger.enter(edit self, bill: Int, entry: Entry) {
  spec before = old @docket(bill)
  claim every other: Int { other == bill or @docket(other) == (old self).docket(other) }
  claim @docket(bill).theory == if entry is :theory(theory) { theory } else { before.theory }
  claim @docket(bill).jottings
    == if entry is :jottings(jottings) { jottings } else { before.jottings }

  // A seal is earned by a right performance and nothing else, and is then never lost or changed.
  claim @docket(bill).is_settled == (before.is_settled or entry == :performance(true))
  claim if before.is_settled { @docket(bill).seal() == before.seal() }

  // Until then, each wrong theory and each hint is counted.
  spec is_mistake = entry == :performance(false) and not before.is_settled
  spec is_help = entry == :hint and not before.is_settled
  claim @docket(bill).wrong_theories == before.wrong_theories + if is_mistake { 1 } else { 0 }
  claim @docket(bill).hints == before.hints + if is_help { 1 } else { 0 }

  var docket = @docket(bill)
  match entry {
    :theory(theory) => docket.theory = theory
    :jottings(jottings) => docket.jottings = jottings
    :performance(is_right) => docket.note_performance(is_right)
    :hint => docket.note_hint()
  }

  @file(docket)
}

// Adds the seals that were only earned in the other ledger, each with its theory.
pub fn Ledger.with_seals_of(self, other: Ledger) -> Ledger {
  claim every bill: Int {
    keeps_seals(result.docket(bill), @docket(bill), other.docket(bill))
  }

  var joined = copy self
  for at, listed in other.dockets {
    invariant every bill: Int {
      if other.dockets[..at].any(docket => docket.bill == bill) {
        keeps_seals(joined.docket(bill), @docket(bill), other.docket(bill))
      } else {
        joined.docket(bill) == @docket(bill)
      }
    }

    (ours, theirs) = (@docket(listed.bill), other.docket(listed.bill))
    if theirs.is_settled and not ours.is_settled {
      joined.file(Docket { ..theirs, jottings: ours.jottings })
    }
  }

  joined
}

spec fn keeps_seals(joined: Docket, ours: Docket, theirs: Docket) -> Bool {
  if ours.seal() is none and theirs.seal() is not none {
    joined.seal() == theirs.seal() and joined.jottings == ours.jottings
  } else {
    joined == ours
  }
}

fn Ledger.file(edit self, docket: Docket) {
  claim @docket(docket.bill) == docket
  claim every other in old @dockets { other.bill == docket.bill or @dockets.has(other) }

  @dockets.retain(other => other.bill != docket.bill)
  @dockets.push(docket)
}

// The saved theory, if it belongs to this case. It won't when the docket is new.
pub fn Docket.theory_for(self, case: Case) -> List<Pose> {
  claim is_order_of(result, case.poses)

  if is_order_of(@theory, case.poses) { @theory } else { case.poses }
}

// A settled claim stays as it was settled, whatever he's asked to perform afterwards.
fn Docket.note_performance(edit self, is_right: Bool) {
  claim if old @is_settled { self == old self } else { @is_settled == is_right }

  if @is_settled { return }
  if is_right { @is_settled = true } else { @wrong_theories += 1 }
}

fn Docket.note_hint(edit self) {
  if not @is_settled { @hints += 1 }
}

pub table Seal | praise: Str {
  gold         | "Immaculate"
  silver       | "Lightly creased"
  bronze       | "Rumpled, but wearable"
}

pub fn Docket.seal(self) -> Seal? {
  claim never panics
  claim (result is not none) == @is_settled
  claim (result == :gold) == (@is_settled and @wrong_theories + @hints == 0)
  claim (result == :silver) == (@is_settled and 1 <= @wrong_theories + @hints <= 2)

  if not @is_settled { return none }

  match i128(@wrong_theories) + @hints {
    0 => Seal.gold
    1 | 2 => Seal.silver
    else => Seal.bronze
  }
}

pub fn Ledger.first_unsettled(self, from: Int = 1) -> Int {
  claim result >= from and not @docket(result).is_settled
  claim every passed in from..result { @docket(passed).is_settled }

  var bill = from
  while @docket(bill).is_settled { bill += 1 }

  bill
}
