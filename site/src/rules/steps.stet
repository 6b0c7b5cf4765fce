// The clerk teaches one step at a time, starting from the assessor's own grid.
import ./clues { Clue }
import ./links { Link, is_order_of }
import ./poses { Pose }
import ./reasoning { Grid, Square, fits, squares }
import ./worksheet { Change }

pub type Reason =
  | clue(Clue)
  // These two are bookkeeping. The square is the last one that's open in its row, or its column.
  | only_place(Square)
  | only_pose(Square)

pub type Step = mistake(Square) | ruling(reason: Reason, squares: List<Square>) | finished

// He always has one to show.
pub type Steps = List<Step> where it.size > 0

// What a step is paid for as. The ledger saves these.
pub type Lesson = mistake(Square) | clue(Clue) | bookkeeping | finished

pub table lesson_of(step: Step) -> Lesson {
  :mistake(square)        => :mistake(square)
  :ruling(:clue(clue), _) => :clue(clue)
  :ruling(_, _)           => :bookkeeping
  :finished               => :finished
}

// Each reason that rules something out on this grid, with all that it rules out.
pub fn rulings(grid: Grid, poses: [Pose], clues: [Clue]) -> List<Step> {
  spec links = clues.map(clue => clue.link(poses))
  claim every step in result {
    step is :ruling(reason, ruled_out)
      and not ruled_out.is_empty()
      and ruled_out.all(square => squares(poses).has(square) and not grid.struck.has(square))
      and if reason is :clue(clue) { clues.has(clue) }
  }

  claim every order: List<Pose> {
    if fits(order, poses, links) and grid.spares(order) {
      result.all(step => step.ringed().all(square => order.get(square.1) != square.0))
    }
  }

  claim if result.is_empty() { grid.is_stuck(poses, links) }

  all = squares(poses)
  reasons = all_reasons(poses, clues)
  prove every order: List<Pose> {
    every reason in reasons {
      every square in all {
        if fits(order, poses, links)
            and grid.spares(order)
            and reason.rules_out(square, grid, poses) {
          order.get(square.1) != square.0
        }
      }
    }
  } by {
    reasons_are_sound(reason, square, grid, poses, order)
  }

  useful = reasons.filter(reason => all.any(square => reason.rules_out(square, grid, poses)))
  prove every pose in poses {
    every place in 0..poses.size {
      if useful.is_empty() and grid.is_open(pose, place) {
        not grid.rules_out(pose, place, poses, links)
      }
    }
  } by {
    he_sees_all_that_deduce_does(pose, place, grid, poses, clues)
    prove all.has((pose, place))
  }

  useful.map(
    reason => Step.ruling(reason, all.filter(square => reason.rules_out(square, grid, poses)))
  )
}

fn all_reasons(poses: [Pose], clues: [Clue]) -> List<Reason> {
  claim every reason: Reason { result.has(reason) == reason.is_among(poses, clues) }

  clues.map(clue => Reason.clue(clue))
    + squares(poses).map(square => Reason.only_place(square))
    + squares(poses).map(square => Reason.only_pose(square))
}

spec fn Reason.is_among(self, poses: [Pose], clues: [Clue]) -> Bool {
  match self {
    :clue(clue) => clues.has(clue)
    :only_place((pose, place)) | :only_pose((pose, place)) =>
      poses.has(pose) and 0 <= place < poses.size
  }
}

fn Reason.rules_out(self, square: Square, grid: Grid, poses: [Pose]) -> Bool {
  (pose, place) = square
  if not grid.is_open(pose, place) { return false }

  match self {
    :clue(clue) => forbids(clue.link(poses), pose, place, grid, poses.size)
    :only_place((row, column)) =>
      pose != row and place == column and grid.is_only_place(row, column, poses.size)
    :only_pose((row, column)) =>
      pose == row and place != column and grid.is_only_pose(row, column, poses)
  }
}

proof fn reasons_are_sound(
  reason: Reason,
  square: Square,
  grid: Grid,
  poses: [Pose],
  order: [Pose],
) {
  require is_order_of(order, poses) and grid.spares(order)
  require squares(poses).has(square) and reason.rules_out(square, grid, poses)
  require match reason {
    :clue(clue) => clue.link(poses).holds_in(order)
    :only_place(last) | :only_pose(last) => squares(poses).has(last)
  }

  claim order.get(square.1) != square.0

  if reason is :only_pose((pose, place)) {
    prove poses.has(order[place]) and grid.is_open(order[place], place)
  }
}

proof fn he_sees_all_that_deduce_does(
  pose: Pose,
  place: Size,
  grid: Grid,
  poses: [Pose],
  clues: [Clue],
) {
  require poses.has(pose) and place < poses.size
  claim if grid.is_open(pose, place)
      and grid.rules_out(pose, place, poses, clues.map(clue => clue.link(poses))) {
    any reason: Reason {
      reason.is_among(poses, clues) and reason.rules_out((pose, place), grid, poses)
    }
  }

  if not grid.is_open(pose, place) { return }
  prove every other in poses {
    if other != pose and grid.is_only_place(other, place, poses.size) {
      Reason.only_place((other, place)).is_among(poses, clues)
        and Reason.only_place((other, place)).rules_out((pose, place), grid, poses)
    }
  }

  prove every other in 0..poses.size {
    if other != place and grid.is_only_pose(pose, other, poses) {
      Reason.only_pose((pose, other)).is_among(poses, clues)
        and Reason.only_pose((pose, other)).rules_out((pose, place), grid, poses)
    }
  }

  prove every clue in clues {
    if grid.strands(clue.link(poses), pose, place, poses.size) {
      Reason.clue(clue).is_among(poses, clues)
        and Reason.clue(clue).rules_out((pose, place), grid, poses)
    }
  }
}

// Whether the link's other pose would be left with nowhere to go. Two poses can't share a place, so
// this sees a little further than `deduce`, which can't change without dealing the tour afresh.
fn forbids(link: Link, pose: Pose, place: Size, grid: Grid, places: Size) -> Bool {
  claim every order: List<Pose> {
    if result and order.size == places and link.holds_in(order) and grid.spares(order) {
      order.find(pose) != place
    }
  }

  claim if grid.strands(link, pose, place, places) { result }

  if link.first == pose {
    not any other in 0..places { has_room(link, place, other, grid) }
  } else if link.second == pose {
    not any other in 0..places { has_room(link, other, place, grid) }
  } else {
    false
  }
}

fn has_room(link: Link, first: Size, second: Size, grid: Grid) -> Bool {
  link.relation.allows(first, second)
    and (first == second) == (link.first == link.second)
    and grid.is_open(link.first, first)
    and grid.is_open(link.second, second)
}

// The squares that he rings.
pub fn Step.ringed(self) -> List<Square> {
  match self {
    :mistake(square) => [square]
    :ruling(_, ruled_out) => ruled_out
    :finished => []
  }
}

// How many squares it rules out.
pub fn Step.size(self) -> Int {
  if self is :ruling(_, ruled_out) { ruled_out.size } else { 0 }
}

// A tie goes to the first.
pub fn largest(steps: Steps) -> Step {
  claim never panics
  claim terminates
  claim steps.has(result) and steps.all(step => step.size() <= result.size())

  steps.max_by(step => step.size()) else panic("there's always a step")
}

// What accepting it does to the worksheet.
pub fn Step.change(self) -> Change? {
  match self {
    :mistake(square) => Change.clear(square)
    :ruling(_, ruled_out) => Change.cross_out(ruled_out)
    :finished => none
  }
}

pub fn Step.words(self, poses: [Pose]) -> Text {
  match self {
    :mistake((pose, place)) => "Crossing out {pose.title} {place + 1} was a mistake."
    :ruling(reason, ruled_out) => "{reason.words(poses)} On this grid, that rules out "
      + "{ruled_out.size.with_noun("square", "squares")}."
    :finished => "You have finished. Only the right order is left."
  }
}

fn Reason.words(self, poses: [Pose]) -> Text {
  match self {
    :clue(clue) => clue.explanation(poses)
    :only_place((pose, place)) =>
      "The {pose.title} has only place {place + 1} left. So no other pose can go there."
    :only_pose((pose, place)) =>
      "Place {place + 1} has only the {pose.title} left. So the {pose.title} can go nowhere else."
  }
}
