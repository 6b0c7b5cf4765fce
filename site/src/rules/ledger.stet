// The assessor's record of each bill.
import json { Json }
import ./case { Case }
import ./clues { Remark, Remarks }
import ./links { is_order_of }
import ./poses { Pose }
import ./steps { Lesson, Step, Steps, largest, lesson_of }

pub data Docket {
  bill: Int,
  theory: List<Pose> = [],
  jottings: Text = "",
  wrong_theories: Int = 0,
  // How many remarks and steps have been paid for. The page calls them words from the clerk.
  hints: Int = 0,
  is_settled: Bool = false,
  // The rest say what the counts were for. Some old releases didn't keep that (see repair.stet), so
  // a count may be higher.
  wrong_orders: List<List<Pose>> = [],
  // The one that was heard most recently is last.
  remarks: List<Remark> = [],
  // The clues that were heard as steps since he was last asked about a theory. They're among the
  // remarks too, so that each is paid for once, but none of them is his last remark on a theory.
  // This name is saved, so it has to stay.
  taught_since: List<Remark> = [],
  // What the other steps were about. They aren't remarks, since a release without lessons couldn't
  // read a ledger that had a new kind of remark.
  lessons: List<Lesson> = [],
}

pub data Ledger { dockets: List<Docket> = [] }

Ledger is Json

pub fn Ledger.docket(self, bill: Int) -> Docket {
  claim result.bill == bill
  claim if @dockets.any(docket => docket.bill == bill) {
    @dockets.has(result)
  } else {
    not result.is_settled
      and result.wrong_theories == 0
      and result.hints == 0
      and result.wrong_orders.is_empty()
      and result.remarks.is_empty()
      and result.lessons.is_empty()
  }

  @dockets.first_where(docket => docket.bill == bill) else Docket { bill }
}

pub type Entry =
  | theory(List<Pose>)
  | jottings(Text)
  | performance(order: List<Pose>, is_right: Bool)
  // The clerk is asked about a theory, and chooses from the remarks that apply to it.
  | question(applying: Remarks)
  // He's asked about a grid, and chooses from the steps that apply to it.
  | step(applying: Steps)

pub fn Ledger.enter(edit self, bill: Int, entry: Entry) {
  spec before = old @docket(bill)
  claim every other: Int { other == bill or @docket(other) == (old self).docket(other) }
  claim @docket(bill).theory == if entry is :theory(theory) { theory } else { before.theory }
  claim @docket(bill).jottings
    == if entry is :jottings(jottings) { jottings } else { before.jottings }

  // A seal is earned by a right performance and nothing else, and is then never lost or changed.
  claim @docket(bill).is_settled == (before.is_settled or entry is :performance(_, true))
  claim if before.is_settled { @docket(bill).seal() == before.seal() }

  // Until then, each wrong order is remembered, and is counted if it's new.
  spec is_new_mistake = entry is :performance(order, false)
    and not before.is_settled
    and not before.wrong_orders.has(order)
  claim @docket(bill).wrong_theories == before.wrong_theories + if is_new_mistake { 1 } else { 0 }
  claim every order: List<Pose> {
    @docket(bill).wrong_orders.has(order)
      == (before.wrong_orders.has(order)
        or (is_new_mistake and entry == :performance(order, false)))
  }

  // So is each remark, and each step.
  claim match entry {
    :question(applying) => is_fair_answer(before, @docket(bill), applying)
    :step(applying) => is_fair_lesson(before, @docket(bill), lesson_of(before.step_among(applying)))
    else => @docket(bill).remarks == before.remarks and @docket(bill).hints == before.hints
  }

  claim entry is :step(_) or @docket(bill).lessons == before.lessons
  claim @docket(bill).last_answer()
    == if entry is :question(_) { @docket(bill).remarks.last() } else { before.last_answer() }

  var docket = @docket(bill)
  match entry {
    :theory(theory) => docket.theory = theory
    :jottings(jottings) => docket.jottings = jottings
    :performance(order, is_right) => docket.note_performance(order, is_right)
    :question(applying) => docket.note_question(applying)
    :step(applying) => docket.note_lesson(lesson_of(docket.step_among(applying)))
  }

  @file(docket)
}

// His answer applies, and is only new if none that's been heard does. Only a new one is counted.
spec fn is_fair_answer(before: Docket, after: Docket, applying: [Remark]) -> Bool {
  answer = after.remarks.last() else return false
  is_new = not before.remarks.has(answer)
  applying.has(answer)
    and is_new == not before.remarks.any(heard => applying.has(heard))
    and after.hints == before.hints + if is_new and not before.is_settled { 1 } else { 0 }
    and every remark: Remark {
      after.remarks.has(remark) == (before.remarks.has(remark) or remark == answer)
    }
}

// Only a new lesson is counted, and a clue is then a remark that has been heard.
spec fn is_fair_lesson(before: Docket, after: Docket, lesson: Lesson) -> Bool {
  is_charged = not before.has_heard(lesson) and not before.is_settled
  after.hints == before.hints + (if is_charged { 1 } else { 0 })
    and (every other: Lesson {
      after.has_heard(other) == (before.has_heard(other) or other == lesson)
    })
    and every remark: Remark {
      after.remarks.has(remark)
        == (before.remarks.has(remark) or (remark is :objection(clue) and lesson == :clue(clue)))
    }
}

spec fn Ledger.after(self, bill: Int, entry: Entry) -> Ledger {
  var changed = copy self
  changed.enter(bill, entry)
  changed
}

spec fn Ledger.is_free(self, bill: Int, entry: Entry) -> Bool {
  (before, after) = (@docket(bill), @after(bill, entry).docket(bill))
  after.wrong_theories == before.wrong_theories and after.hints == before.hints
}

// Nobody pays twice. Whatever has been entered is free to repeat, and nothing stops it being free.
pub proof fn a_repeat_is_free(
  ledger: Ledger,
  bill: Int,
  entry: Entry,
  later_bill: Int,
  later: Entry,
) {
  claim ledger.after(bill, entry).is_free(bill, entry)
  claim if ledger.is_free(bill, entry) { ledger.after(later_bill, later).is_free(bill, entry) }
}

// Replaces the docket of the same bill.
pub fn Ledger.file(edit self, docket: Docket) {
  claim @docket(docket.bill) == docket
  claim every bill: Int {
    bill == docket.bill or @docket(bill) == (old self).docket(bill)
  }

  claim every other in old @dockets { other.bill == docket.bill or @dockets.has(other) }

  @dockets.retain(other => other.bill != docket.bill)
  @dockets.push(docket)
}

// The saved theory, if it belongs to this case. It won't when the docket is new.
pub fn Docket.theory_for(self, case: Case) -> List<Pose> {
  claim is_order_of(result, case.poses)

  if is_order_of(@theory, case.poses) { @theory } else { case.poses }
}

// His last remark on a theory.
fn Docket.last_answer(self) -> Remark? {
  @remarks.last_where(remark => not @taught_since.has(remark))
}

// That remark, for as long as it applies to the theory.
pub fn Docket.remark_on_show(self, case: Case) -> Remark? {
  claim every remark: Remark {
    (result == remark)
      == (@last_answer() == remark and case.remarks_on(@theory_for(case)).has(remark))
  }

  last = try @last_answer()
  if case.remarks_on(@theory_for(case)).has(last) { last } else { none }
}

// A settled claim stays as it was settled, whatever he's asked to perform afterwards.
fn Docket.note_performance(edit self, order: List<Pose>, is_right: Bool) {
  claim if old @is_settled { self == old self } else { @is_settled == is_right }

  if @is_settled { return }
  if is_right {
    @is_settled = true
  } else if not @wrong_orders.has(order) {
    @wrong_orders.push(order)
    @wrong_theories += 1
  }
}

fn Docket.note_question(edit self, applying: Remarks) {
  answer = @remarks.last_where(heard => applying.has(heard)) else applying[0]
  if not @is_settled and not @remarks.has(answer) { @hints += 1 }
  @remarks.retain(heard => heard != answer)
  @remarks.push(answer)
  @taught_since = []
}

fn Docket.has_heard(self, lesson: Lesson) -> Bool {
  if lesson is :clue(clue) { @remarks.has(:objection(clue)) } else { @lessons.has(lesson) }
}

// He prefers a step that has been heard, and then the one that rules out most.
pub fn Docket.step_among(self, applying: Steps) -> Step {
  claim never panics
  claim terminates
  claim applying.has(result)
  claim every other in applying {
    if @has_heard(lesson_of(other)) == @has_heard(lesson_of(result)) {
      other.size() <= result.size()
    } else {
      @has_heard(lesson_of(result))
    }
  }

  heard = applying.filter(step => @has_heard(lesson_of(step)))
  largest(if heard.is_empty() { applying } else { heard })
}

fn Docket.note_lesson(edit self, lesson: Lesson) {
  if @has_heard(lesson) { return }
  if not @is_settled { @hints += 1 }
  if lesson is :clue(clue) {
    @remarks.push(:objection(clue))
    @taught_since.push(:objection(clue))
  } else {
    @lessons.push(lesson)
  }
}

pub table Seal | praise: Str {
  gold         | "Immaculate"
  silver       | "Lightly creased"
  bronze       | "Rumpled, but wearable"
}

pub fn Docket.seal(self) -> Seal? {
  claim never panics
  claim (result is not none) == @is_settled
  claim (result == :gold) == (@is_settled and @wrong_theories + @hints == 0)
  claim (result == :silver) == (@is_settled and 1 <= @wrong_theories + @hints <= 2)

  if not @is_settled { return none }

  match i128(@wrong_theories) + @hints {
    0 => Seal.gold
    1 | 2 => Seal.silver
    else => Seal.bronze
  }
}

pub fn Ledger.first_unsettled(self, from: Int = 1) -> Int {
  claim result >= from and not @docket(result).is_settled
  claim every passed in from..result { @docket(passed).is_settled }

  var bill = from
  while @docket(bill).is_settled { bill += 1 }

  bill
}
