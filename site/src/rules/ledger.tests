test "wrong theories and hints count alike against the seal" {
  settled = Docket { bill: 1, is_settled: true }
  expect Docket { bill: 1 }.seal() is none
  expect settled.seal() == :gold
  expect Docket { ..settled, hints: 1 }.seal() == :silver
  expect Docket { ..settled, hints: 1, wrong_theories: 1 }.seal() == :silver
  expect Docket { ..settled, hints: 1, wrong_theories: 2 }.seal() == :bronze
}

test "the first unsettled bill may be one that was skipped" {
  ledger = Ledger {
    dockets: [
      Docket { bill: 3, is_settled: true },
      Docket { bill: 2 },
      Docket { bill: 1, is_settled: true },
    ],
  }

  expect ledger.first_unsettled() == 2
  expect ledger.first_unsettled(from: 3) == 4
}
