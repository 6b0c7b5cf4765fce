import ./poses { Panel }
import ./sleuth { Card, Sighting, fitting_orders }

fn card_of(pose: Pose) -> Card {
  Card {
    title: pose.title,
    irons: pose.irons.label,
    scorches: pose.scorches,
    creases: pose.rumpled_panels().map(panel => "{panel.label}"),
    cools: if pose == :bat { 3 } else { 1 },
  }
}

fn sighting_of(case: Case, panel: Panel) -> Sighting {
  cloth = case.evidence().cloth(panel)
  Sighting {
    panel: panel.label,
    creases: cloth.creases.map(pose => "{pose.title}"),
    shade: cloth.scorch.map(shade => shade + 1),
  }
}

// The sleuth tries every order, and so doesn't rest on the findings or the reasoning.
fn solve_fair_case(case: Case) -> List<Pose> {
  fitting = fitting_orders(
    case.poses.map(card_of),
    Panel.all.filter(panel => not case.hides(panel)).map(panel => sighting_of(case, panel)),
    case.statements.map(statement => statement.words()),
  )

  expect fitting.size == 1
  order = fitting[0].filter_map(title => case.poses.first_where(pose => pose.title == title))
  expect case.differences(order).is_empty() and order != case.poses

  // No witness is wasting the assessor's time.
  for spare in case.statements {
    expect Case.of(order, true, case.statements.filter(other => other != spare)) is none
  }

  order
}

test "just one order of a bill fits what's shown, and the cards don't start in it" {
  set_time_limit(120s)
  _ = solve_fair_case(bill(each(1..=1000)).case)
}

test "any bill that an address can name is fair" (number: BillNumber) {
  set_time_limit(120s)
  _ = solve_fair_case(bill(number).case)
}

fn record_of(number: BillNumber) -> Text {
  case = bill(number).case
  var line = "{number}: {solve_fair_case(case).map(pose => pose.name).join(" ")}"
  if case.has_waistcoat { line.add(", waistcoat") }
  for told in case.statements {
    line.add(", {told.witness.name}({told.first.name} {told.second.name})")
  }

  line
}

const published: [u8] = embed "golden/bills.txt"

// Saved theories, notes, seals and links go by a bill's number. If this fails, they'd belong to
// other cases than they were made for, so mend the dealing, and don't write the file afresh.
test "a bill's number still names the case that it was published with" {
  set_time_limit(120s)
  lines = published.utf8_lossy().lines().map(line => "{line}")
  expect lines.size == 156
  for line in lines {
    number = line.cut(':').0.to_int() else panic("a line starts with its bill's number")
    expect record_of(number) == line
  }
}

test "nothing appears before the memo that explains it" {
  expect season.find_where(it => it.truth.any(pose => pose.scorches)) == 3
  expect season.find_where(it => it.truth.has(:bat)) == 5
  expect season.find_where(it => it.has_waistcoat) == 7
  expect season.find_where(it => not it.statements.is_empty()) == 8
}

test "the tour finds a case for every town" {
  set_time_limit(120s)
  for number in 13..=150 { expect 6 <= bill(number).case.poses.size <= 8 }
}

fn case_with_memo(words: Str) -> Case {
  index = season.find_where(booking => booking.memo.contains(words)) else panic("no memo says so")
  bill(index + 1).case
}

fn orders_left_by(case: Case, panels: [Panel]) -> Int {
  fitting_orders(case.poses.map(card_of), panels.map(panel => sighting_of(case, panel)), []).size
}

test "the memos are right about the evidence" {
  cuff =
    case_with_memo("right cuff will tell you everything: it was ironed, and then creased twice")
  expect orders_left_by(cuff, [:right_cuff]) == 1
  expect cuff.poses.has(:flamingo) and sighting_of(cuff, :right_cuff).creases.size == 2

  missing = case_with_memo("Notice what is missing.")
  expect missing.poses.has(:pretzel) and sighting_of(missing, :left_cuff).creases == []

  // The Limbo is the third pose.
  expect sighting_of(case_with_memo("earlier than it looks"), :front).shade == 5

  uncovered = Panel.all.filter(panel => panel is not :front | :paunch | :back)
  expect orders_left_by(case_with_memo("What still shows is enough."), uncovered) == 1
  expect orders_left_by(case_with_memo("hides something that you need"), uncovered) > 1
}

test "the memos count the poses and the witnesses rightly" {
  expect case_with_memo("Six poses.").poses.size == 6
  expect case_with_memo("Eight poses,").poses.size == 8
  crowded = case_with_memo("Seven poses and three witnesses.")
  expect crowded.poses.size == 7 and crowded.statements.size == 3
}
