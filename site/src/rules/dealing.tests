test "a seed always deals the same case, and it isn't solved already" (seed: u16) {
  case = deal(seed, 4, false)
  expect case == deal(seed, 4, false)
  expect case.poses.size == 4 and case.statements.is_empty()
  expect not case.differences(case.poses).is_empty()
}

test "a waistcoat comes with a witness" {
  case = deal(each(0..10), 6, true)
  expect case.has_waistcoat and not case.statements.is_empty()
}
