// The clerk's corner of the worksheet.
import icons { Icon }
import ../office
import ../rules/case { Case }
import ../rules/poses { Panel, Pose }
import ../rules/reasoning { Grid }
import ../rules/steps { Step }
import ../rules/worksheet { Change }

// Asks the clerk for a step, and keeps it on show until the grid changes. He points at the panel
// that a step is about.
pub helper tutorial(bill: Int, case: Case, workings: office.workings, on.point_at: Panel) {
  // His last step, with the grid that it was for.
  var last_step: (Step, Grid)? = none

  live grid = workings.sheet.grid

  pub live step: Step? = if @last_step is some((step, grid)) and grid == @grid {
    step
  } else {
    none
  }

  // Otherwise Undo would bring the rings back.
  task forget_a_stale_step {
    run while @last_step is not none and @step is none

    @last_step = none
  }

  pub fn ask() {
    workings.read_again()
    applying = case.steps_from(@grid)
    office.note_step(bill, applying)
    chosen = office.ledger.docket(bill).step_among(applying)
    @last_step = (chosen, @grid)
    if chosen is :ruling(:clue(:seen(finding)), _) { on.point_at(finding.panel) }
  }
}

pub view Tutor(poses: [Pose], step: Step?, is_settled: Bool, on.ask, on.accept: Change) {
  live change = step?.change()

  <div class="tutor">
    // To say whether the next step is a new one would be to say whether there's a mistake.
    <p id="price">
      if is_settled {
        "This bill is settled, so every step is free."
      } else {
        "A new step costs one word from the clerk, and so the gold. One you have heard is free."
      }
    </p>
    <button aria-describedby="price" on.click={on.ask()}>
      <Icon name={icons.footprints}/>"Show me a step"
    </button>
    <div class="lesson" class.waiting={step is none}>
      <p role="status">
        if step is some(shown) { <q>{shown.words(poses)}</q> }
      </p>
      if step is none { <p>"The clerk has his pencil ready."</p> }
    </div>
    // It stays, so that a second press can't land on the button that costs a word.
    <button
      class="accept"
      aria-disabled={@change is none}
      on.click={if @change is some(change) { on.accept(change) }}
    >
      <Icon name={icons.check}/>"Accept"
    </button>
  </div>
}
