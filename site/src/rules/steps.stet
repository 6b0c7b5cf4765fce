// The clerk teaches one step at a time, starting from the assessor's own grid.
import ./clues { Clue }
import ./links { Link }
import ./poses { Pose }
import ./reasoning { Grid, Square, squares }
import ./worksheet { Change }

pub type Reason =
  | clue(Clue)
  // These two are bookkeeping. The square is the last one that's open in its row, or its column.
  | only_place(Square)
  | only_pose(Square)

pub type Step = mistake(Square) | ruling(reason: Reason, squares: List<Square>) | finished

// He always has one to show.
pub type Steps = List<Step> where it.size > 0

// What a step is paid for as. The ledger saves these.
pub type Lesson = mistake(Square) | clue(Clue) | bookkeeping | finished

pub table lesson_of(step: Step) -> Lesson {
  :mistake(square)        => :mistake(square)
  :ruling(:clue(clue), _) => :clue(clue)
  :ruling(_, _)           => :bookkeeping
  :finished               => :finished
}

// Each reason that rules something out on this grid, with all that it rules out.
pub fn rulings(grid: Grid, poses: [Pose], clues: [Clue]) -> List<Step> {
  all = squares(poses)
  reasons = clues.map(clue => Reason.clue(clue))
    + all.map(square => Reason.only_place(square))
    + all.map(square => Reason.only_pose(square))

  reasons
    .map(reason => Step.ruling(reason, all.filter(square => reason.rules_out(square, grid, poses))))
    .filter(step => step.size() > 0)
}

fn Reason.rules_out(self, square: Square, grid: Grid, poses: [Pose]) -> Bool {
  (pose, place) = square
  if not grid.is_open(pose, place) { return false }

  match self {
    :clue(clue) => forbids(clue.link(poses), pose, place, grid, poses.size)
    :only_place((row, column)) =>
      pose != row and place == column and grid.is_only_place(row, column, poses.size)
    :only_pose((row, column)) =>
      pose == row and place != column and grid.is_only_pose(row, column, poses)
  }
}

// Whether the link's other pose would be left with nowhere to go. Two poses can't share a place, so
// this sees a little further than `deduce`, which can't change without dealing the tour afresh.
fn forbids(link: Link, pose: Pose, place: Size, grid: Grid, places: Size) -> Bool {
  if link.first == pose {
    not any other in 0..places { has_room(link, place, other, grid) }
  } else if link.second == pose {
    not any other in 0..places { has_room(link, other, place, grid) }
  } else {
    false
  }
}

fn has_room(link: Link, first: Size, second: Size, grid: Grid) -> Bool {
  link.relation.allows(first, second)
    and (first == second) == (link.first == link.second)
    and grid.is_open(link.first, first)
    and grid.is_open(link.second, second)
}

// The squares that he rings.
pub fn Step.ringed(self) -> List<Square> {
  match self {
    :mistake(square) => [square]
    :ruling(_, ruled_out) => ruled_out
    :finished => []
  }
}

// How many squares it rules out.
pub fn Step.size(self) -> Int {
  if self is :ruling(_, ruled_out) { ruled_out.size } else { 0 }
}

// A tie goes to the first.
pub fn largest(steps: Steps) -> Step {
  claim steps.has(result) and steps.all(step => step.size() <= result.size())

  steps.max_by(step => step.size()) else panic("there's always a step")
}

// What accepting it does to the worksheet.
pub fn Step.change(self) -> Change? {
  match self {
    :mistake(square) => Change.clear(square)
    :ruling(_, ruled_out) => Change.cross_out(ruled_out)
    :finished => none
  }
}

pub fn Step.words(self, poses: [Pose]) -> Text {
  match self {
    :mistake((pose, place)) => "Crossing out {pose.title} {place + 1} was a mistake."
    :ruling(reason, ruled_out) => "{reason.words(poses)} On this grid, that rules out {ruled_out.size.with_noun("square", "squares")}."
    :finished => "You have finished. Only the right order is left."
  }
}

fn Reason.words(self, poses: [Pose]) -> Text {
  match self {
    :clue(clue) => clue.explanation(poses)
    :only_place((pose, place)) =>
      "The {pose.title} has only place {place + 1} left. So no other pose can go there."
    :only_pose((pose, place)) =>
      "Place {place + 1} has only the {pose.title} left. So the {pose.title} can go nowhere else."
  }
}
