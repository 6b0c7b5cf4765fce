import ./bills { bill }

test "a wrong theory differs on just the panels where its poses met" {
  case = Case.of([:flamingo, :teapot, :archer]) else panic("this is a fair case")
  expect case.poses == [:archer, :flamingo, :teapot]
  expect case.differences([:flamingo, :teapot, :archer]) == []
  expect case.differences([:flamingo, :archer, :teapot]) == [:right_cuff]
  expect case.differences([:archer, :flamingo, :teapot]) == [:left_cuff, :right_cuff]
}

test "an order is no case if the iron wiped out the only sign of it" {
  expect Case.of([:teapot, :archer, :flamingo]) is none
  expect Case.of([:owl, :owl]) is none
}

test "nine poses are no case, though reasoning would solve them, since a scorch could be shade 11" {
  nine: List<Pose> = [
    :flamingo, :archer, :pretzel, :concertina, :limbo, :bat, :owl, :teapot, :scorpion,
  ]

  expect can_deduce(nine, nine, false, []) and cloth_after(nine, :yoke).scorch == 10
  expect Case.of(nine) is none
}

test "a statement can make up for what the waistcoat hides, but only a true one" {
  // These two only meet on the back.
  truth: List<Pose> = [:concertina, :archer]
  expect Case.of(truth) is not none
  expect Case.of(truth, true) is none
  expect Case.of(truth, true, [Statement(:fortune_teller, :concertina, :archer)]) is none
  expect Case.of(truth, true, [Statement(:strongman, :archer, :concertina)]) is none
  expect Case.of(truth, true, [Statement(:strongman, :concertina, :archer)]) is not none
}

test "a statement can't make up for a shirt that two orders would leave" {
  told = Statement(:strongman, :teapot, :archer)
  expect Case.of([:teapot, :archer, :flamingo], true, [told]) is none
}

test "the strongman smelled collar" {
  statement = Statement(:strongman, :owl, :magistrate)
  expect statement.words() == "I smelled collar before he sat down."
  expect statement.meaning() == "The Owl came some time before the Magistrate."
}

test "no two of a bill's remarks have the same words, so nobody pays twice to hear them" {
  set_time_limit(120s)
  case = bill(each(1..=100)).case
  remarks = clues_shown(case.truth, case.poses, case.has_waistcoat, case.statements)
      .map(clue => Remark.objection(clue))
    + [Remark.approval]
  expect Set.of(remarks.map(remark => remark.words(case.poses))).size == remarks.size
}
