import random
import ./bills { bill }
import ./findings { Finding }
import ./worksheet { Worksheet }

fn grid_of(struck: [Square]) -> Grid { Grid { struck: Set.of(struck) } }

test "a scorch rules out places for the trapeze too, and no two poses share a place" {
  step = largest(bill(12).case.steps_from(Grid {}))
  expect step is :ruling(:clue(:seen(Finding { panel: :yoke, mark: :scorch(1) })), _)
  expect step.ringed()
    == [(Pose.bat, 0), (Pose.bat, 1)] + [0, 2, 3, 4, 5, 6, 7].map(place => (Pose.scorpion, place))
}

test "a clue rules out more once its other pose has fewer places" {
  case = bill(1).case
  step = largest(case.steps_from(grid_of([(:teapot, 2)])))
  expect step.ringed() == [(:flamingo, 1), (:flamingo, 2), (:teapot, 0)]
  expect step.words(case.poses)
    == "The Flamingo irons the right cuff, and yet the Teapot's crease is still there. "
      + "So the Flamingo came before the Teapot. On this grid, that rules out 3 squares."
}

test "bookkeeping clears the column of a pose's only place, and the row of a place's only pose" {
  poses: List<Pose> = [:archer, :flamingo, :teapot]
  [by_row] = rulings(grid_of([(:teapot, 0), (:teapot, 2)]), poses, []) else panic("one step")
  expect by_row.ringed() == [(:archer, 1), (:flamingo, 1)]
  expect by_row.words(poses).starts_with("The Teapot has only place 2 left. So no other pose can")

  [by_column] =
    rulings(grid_of([(:archer, 0), (:teapot, 0), (:flamingo, 1)]), poses, []) else panic("one step")
  expect by_column.ringed() == [(:flamingo, 2)]
  expect by_column.words(poses)
    == "Place 1 has only the Flamingo left. So the Flamingo can go nowhere else. "
      + "On this grid, that rules out 1 square."
}

test "while a true square is crossed out, he offers nothing but mistakes" {
  grid = grid_of([(:archer, 0), (:teapot, 1), (:flamingo, 0)])
  expect bill(1).case.steps_from(grid) == [:mistake((:flamingo, 0)), :mistake((:teapot, 1))]
}

// A slow model of a clue. It keeps each square that some whole placing of the clue's poses uses.
fn squares_that_no_placing_uses(link: Link, grid: Grid, poses: [Pose]) -> List<Square> {
  var used = Set<Square>()
  for first in 0..poses.size {
    for second in 0..poses.size {
      var order =
        List.filled(poses.size, Pose.all.first_where(pose => not poses.has(pose)) else :owl)
      order[first] = link.first
      order[second] = link.second
      placed = order.filter(pose => poses.has(pose))
      is_whole = placed.size == Set.of([link.first, link.second]).size
      is_open = grid.is_open(link.first, first) and grid.is_open(link.second, second)
      if is_whole and is_open and link.holds_in(order) {
        used.extend([(link.first, Int(first)), (link.second, Int(second))])
      }
    }
  }

  squares(poses).filter(square => {
    (square.0 == link.first or square.0 == link.second)
      and not grid.struck.has(square)
      and not used.has(square)
  })
}

test "from a drawn grid, any of his steps in turn lead to the answer" (seed: u32) {
  set_time_limit(120s)
  var rng = random.new(seed)
  case = bill(1 + rng.below(60)).case
  (poses, crossed_in_ten) = (case.poses, rng.below(11))
  var sheet = Worksheet {
    grid: grid_of(squares(poses).filter(_ => rng.below(10) < crossed_in_ten)),
  }

  loop {
    steps = case.steps_from(sheet.grid)
    step = steps[rng.below(steps.size)]
    if step is :ruling(:clue(clue), ruled_out) {
      expect ruled_out == squares_that_no_placing_uses(clue.link(poses), sheet.grid, poses)
      if clue is :seen(finding) { expect not case.hides(finding.panel) }
    }

    sheet.make(step.change() else break, poses)
  }

  left = squares(poses).filter(square => not sheet.grid.struck.has(square))
  order = left.sorted_by(square => square.1).map(square => square.0)
  expect order.size == poses.size and case.differences(order).is_empty()
}
