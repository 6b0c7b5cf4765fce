import ./poses { Panel }
import ./shirt { cloth_after }

fn all_orders(poses: [Pose]) -> List<List<Pose>> {
  if poses.is_empty() { return [[]] }

  poses.flat_map(last => all_orders(poses.filter(pose => pose != last)).map(rest => rest + [last]))
}

// This tries every order, and so doesn't rest on the findings or the reasoning.
test "just one order of a bill fits what's shown, and the cards don't start in it" {
  set_time_limit(120s)
  case = bill(each(1..=16)).case
  evidence = case.evidence()
  fitting = all_orders(case.poses).filter(order => {
    Panel.all.all(panel => case.hides(panel) or cloth_after(order, panel) == evidence.cloth(panel))
      and case.statements.all(statement => statement.link().holds_in(order))
  })

  expect fitting.size == 1 and fitting[0] != case.poses

  // No witness is wasting the assessor's time.
  for spare in case.statements {
    expect Case.of(fitting[0], true, case.statements.filter(other => other != spare)) is none
  }
}

test "nothing appears before the memo that explains it" {
  expect season.find_where(it => it.truth.any(pose => pose.scorches)) == 3
  expect season.find_where(it => it.truth.has(:bat)) == 5
  expect season.find_where(it => it.has_waistcoat) == 7
  expect season.find_where(it => not it.statements.is_empty()) == 8
}

test "the tour finds a case for every town" {
  set_time_limit(120s)
  for number in 13..=150 { expect 6 <= bill(number).case.poses.size <= 8 }
}
