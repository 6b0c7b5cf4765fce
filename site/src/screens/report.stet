// The clerk's report on a bill that has been settled.
import icons { Icon }
import ../rules/case { Case }
import ../rules/report { report_on }
import ../rules/steps { Step }
import ./grid { PrintedGrid }
import ./leaflet { Leaflet }
import ./parts { PoseName }

// Only draw this for a settled bill, since it gives the answer away.
pub view ReportButton(case: Case) {
  var is_open = false

  <button on.click={@is_open = true}><Icon name={icons.scroll_text}/>"Report"</button>
  if @is_open {
    <Leaflet title="The report" on.close={@is_open = false}>
      <ReportPages case={case}/>
    </Leaflet>
  }
}

view ReportPages(case: Case) {
  live report = report_on(case)

  <p class="preamble">
    "From a blank grid, taking the largest step each time. Each step's squares are ringed, "
    "and are crossed out in the next grid."
  </p>
  <ol class="report">
    for index, paragraph in @report.paragraphs key index {
      <li>
        <h3>"{index + 1}. {source_of(paragraph.step)}"</h3>
        <p>{paragraph.step.words(case.poses)}</p>
        <PrintedGrid poses={case.poses} grid={paragraph.grid} ringed={paragraph.step.ringed()}/>
      </li>
    }
    <li class="answer">
      <h3>"The order of events"</h3>
      <p>
        for index, pose in @report.answer key pose {
          if index > 0 { ", " }
          <PoseName pose={pose}/>
        }
      </p>
      <PrintedGrid poses={case.poses} grid={@report.last_grid} ringed={[]}/>
    </li>
  </ol>
}

fn source_of(step: Step) -> Text {
  match step {
    :ruling(:clue(:seen(finding)), _) => "The {finding.panel.label}"
    :ruling(:clue(:heard(statement)), _) => statement.witness.title
    else => "Bookkeeping"
  }
}
