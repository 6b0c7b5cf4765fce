// The clerk's own way through a case, for reading once it's settled.
import ./case { Case }
import ./poses { Pose }
import ./reasoning { Grid }
import ./steps { Step, largest }

// A step, and the grid as it was before that.
pub data Paragraph { grid: Grid, step: Step }

pub data Report { paragraphs: List<Paragraph>, last_grid: Grid, answer: List<Pose> }

pub fn report_on(case: Case) -> Report {
  claim terminates
  claim case.is_solved_by(result.answer)

  var grid = Grid {}, paragraphs = List<Paragraph>()
  loop {
    decreases case.distance_from(grid)

    step = largest(case.steps_from(grid))
    next = case.after_accepting(step, grid) else break
    paragraphs.push(Paragraph { grid, step })
    grid = next
  }

  answer = grid.only_order(case.poses) else panic("his steps end at one order")
  Report { paragraphs, last_grid: grid, answer }
}
