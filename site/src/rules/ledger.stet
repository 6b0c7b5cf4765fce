// The assessor's record of each bill.
import json { Json }
import ./case { Case }
import ./links { is_order_of }
import ./poses { Pose }

pub data Docket {
  bill: Int,
  theory: List<Pose> = [],
  wrong_theories: Int = 0,
  hints: Int = 0,
  is_settled: Bool = false,
}

pub data Ledger { dockets: List<Docket> = [] }

Ledger is Json

pub fn Ledger.docket(self, bill: Int) -> Docket {
  @dockets.first_where(docket => docket.bill == bill) else Docket { bill }
}

pub fn Ledger.file(edit self, docket: Docket) {
  claim @docket(docket.bill) == docket
  claim every other in old @dockets { other.bill == docket.bill or @dockets.has(other) }

  @dockets.retain(other => other.bill != docket.bill)
  @dockets.push(docket)
}

// The saved theory, if it belongs to this case. It won't when the docket is new.
pub fn Docket.theory_for(self, case: Case) -> List<Pose> {
  if is_order_of(@theory, case.poses) { @theory } else { case.poses }
}
