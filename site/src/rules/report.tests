import ./bills { bill }
import ./reasoning { squares }

test "a report goes from a blank grid to the answer, by the largest step each time" {
  set_time_limit(120s)
  case = bill(each(1..=200)).case
  report = report_on(case)
  var grid = Grid {}
  for paragraph in report.paragraphs {
    expect paragraph.grid == grid
    expect case.steps_from(grid).all(other => other.ringed().size <= paragraph.step.ringed().size)
    grid.struck.extend(paragraph.step.ringed())
  }

  expect report.last_grid == grid and case.differences(report.answer).is_empty()
  expect squares(case.poses).count(square => not grid.struck.has(square)) == case.poses.size
}
