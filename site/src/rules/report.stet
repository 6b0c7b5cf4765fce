// The clerk's own way through a case, for reading once it's settled.
import ./case { Case }
import ./poses { Pose }
import ./reasoning { Grid }
import ./steps { Step, largest }

// A step, and the grid as it was before that.
pub data Paragraph { grid: Grid, step: Step }

pub data Report { paragraphs: List<Paragraph>, last_grid: Grid, answer: List<Pose> }

pub fn report_on(case: Case) -> Report {
  var grid = Grid {}, paragraphs = List<Paragraph>()
  loop {
    step = largest(case.steps_from(grid))
    :ruling(_, ruled_out) = step else break
    paragraphs.push(Paragraph { grid, step })
    grid.struck.extend(ruled_out)
  }

  answer = grid.only_order(case.poses) else panic("his steps end at one order")
  Report { paragraphs, last_grid: grid, answer }
}
