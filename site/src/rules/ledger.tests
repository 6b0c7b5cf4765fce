import ./bills { bill }
import ./reasoning { Grid, Square }

test "wrong theories and hints count alike against the seal" {
  settled = Docket { bill: 1, is_settled: true }
  expect Docket { bill: 1 }.seal() is none
  expect settled.seal() == :gold
  expect Docket { ..settled, hints: 1 }.seal() == :silver
  expect Docket { ..settled, hints: 1, wrong_theories: 1 }.seal() == :silver
  expect Docket { ..settled, hints: 1, wrong_theories: 2 }.seal() == :bronze
}

test "the first unsettled bill may be one that was skipped" {
  ledger = Ledger {
    dockets: [
      Docket { bill: 3, is_settled: true },
      Docket { bill: 2 },
      Docket { bill: 1, is_settled: true },
    ],
  }

  expect ledger.first_unsettled() == 2
  expect ledger.first_unsettled(from: 3) == 4
}

fn ask_for_step(edit ledger: Ledger, struck: [Square]) -> Text {
  case = bill(1).case
  applying = case.steps_from(Grid { struck: Set.of(struck) })
  ledger.enter(1, :step(applying))
  ledger.docket(1).step_among(applying).words(case.poses)
}

test "each mistake counts once, and he names one that has been heard before he sells another" {
  var ledger = Ledger {}
  heard = ask_for_step(edit ledger, [(:teapot, 1)])
  expect ask_for_step(edit ledger, [(:archer, 2), (:teapot, 1)]) == heard
  expect ledger.docket(1).hints == 1
  expect ask_for_step(edit ledger, [(:archer, 2)]) == "Crossing out Archer 3 was a mistake."
  expect ledger.docket(1).hints == 2
}

test "bookkeeping counts once as a whole, and is then preferred to a larger clue" {
  var ledger = Ledger {}
  ledger.enter(1, :step([:ruling(:only_pose((:archer, 2)), [(:archer, 0)])]))
  expect ask_for_step(edit ledger, [(:teapot, 0), (:teapot, 2)]).starts_with("The Teapot has only")
  expect ledger.docket(1).hints == 1
}

test "a step leaves the remark that's on show, and its clue is then the latest to be heard" {
  case = bill(1).case
  var ledger = Ledger {}
  ledger.enter(1, :question(case.remarks_on(case.poses)))
  remark = ledger.docket(1).remark_on_show(case) else panic("he has just objected")

  // That remark has nothing more to rule out here, so he has to sell another clue.
  _ = ask_for_step(edit ledger, [(:archer, 0), (:flamingo, 2)])
  expect ledger.docket(1).remarks.size == 2 and ledger.docket(1).remark_on_show(case) == remark
  ledger.enter(1, :question(case.remarks_on([:archer, :teapot, :flamingo])))
  expect ledger.docket(1).remarks[0] == remark and ledger.docket(1).hints == 2
}
