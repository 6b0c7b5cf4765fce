// The screen on which one bill is assessed.
import icons { Icon }
import ../office
import ../rules/bills { Bill, BillNumber }
import ../rules/poses { Pose }
import ../rules/reasoning { Grid }
import ../rules/steps { Step }
import ./desk { Desk }
import ./ids
import ./inspection { Claimant, Gaze, Glass }
import ./leaves { Leaf }
import ./papers { Papers }
import ./parts { Rosette }
import ./performance { Performance }
import ./report { ReportButton }
import ./theory { Cards }
import ./tutor { Tutor }
import ./worksheet { WorksheetPage }

pub view Assessment(number: BillNumber, bill: Bill) {
  var gaze = Gaze()
  var leaf = Leaf.memo
  var is_placing = false
  var draft_pin = (bill.case.poses[0], bill.case.poses[1])

  // This is a copy, so that another tab can't change a theory while he's performing it.
  var on_stage: List<Pose>? = none

  // The order that shows while a card is lifted.
  var carried: List<Pose>? = none

  // The clerk's last step, with the grid that it was for.
  var last_step: (Step, Grid)? = none

  live docket = office.ledger.docket(number)
  live theory = @docket.theory_for(bill.case)
  live remark = @docket.remark_on_show(bill.case)
  live workings = office.workings(number, bill.case.poses)
  live grid = @workings.sheet.grid
  live step: Step? = if @last_step is some((step, grid)) and grid == @grid { step } else { none }
  live order: List<Pose> = @carried else @theory
  live broken_pins =
    @workings.sheet.pins_among(bill.case.poses).count(pin => pin.is_broken_by(@order))

  // Otherwise Undo would bring the rings back.
  task forget_a_stale_step {
    run while @last_step is not none and @step is none

    @last_step = none
  }

  fn ask_for_step() {
    @workings.read_again()
    applying = bill.case.steps_from(@grid)
    office.note_step(number, applying)
    chosen = @docket.step_among(applying)
    @last_step = (chosen, @grid)
    if chosen is :ruling(:clue(:seen(finding)), _) { @gaze.look_at(finding.panel) }
  }

  fn ask_clerk() {
    office.note_question(number, bill.case.remarks_on(@theory))
    if @remark is some(:objection(:seen(finding))) { @gaze.look_at(finding.panel) }
  }

  // The result goes in the ledger at once, so walking out early doesn't spare a wrong theory.
  fn perform() {
    @on_stage = @theory
    office.note_performance(number, @theory, bill.case.differences(@theory).is_empty())
  }

  if @on_stage is some(performed) {
    <Performance
      case={bill.case}
      theory={performed}
      docket={@docket}
      on.leave={
        @on_stage = none
        Window.focus("perform")
      }
    />
  } else {
    <main class="assessment">
      <Desk case={bill.case} leaf={edit @leaf} broken_pins={@broken_pins}>
        view papers() {
          <Papers bill={bill} jottings={@docket.jottings} on.jot={office.jot(number, value)}/>
        }
        view evidence() {
          <Claimant case={bill.case} gaze={edit @gaze}/>
          <Glass case={bill.case} gaze={edit @gaze}/>
        }
        view worksheet(leaves) {
          <WorksheetPage
            poses={bill.case.poses}
            order={@order}
            workings={@workings}
            leaves={leaves}
            is_placing={edit @is_placing}
            draft_pin={edit @draft_pin}
            ringed={@step?.ringed() else []}
          >
            <Tutor
              poses={bill.case.poses}
              step={@step}
              is_settled={@docket.is_settled}
              on.ask={ask_for_step()}
              on.accept={@workings.make(value)}
            />
          </WorksheetPage>
        }
      </Desk>
      <section id={ids.theory} class="sheet theory" tabindex="-1">
        <header>
          <h2>"Your theory"</h2>
          if @docket.seal() is some(seal) {
            <Rosette seal={seal}/>
            <ReportButton case={bill.case}/>
          }
          <Prompt clerk_says={@remark?.words(bill.case.poses)}/>
          <button data-puts-down on.click={ask_clerk()}>
            <Icon name={icons.lightbulb}/>"Ask the clerk"
          </button>
          <button id="perform" class="primary" data-puts-down on.click={perform()}>
            <Icon name={icons.play}/>"Have him perform it"
          </button>
        </header>
        <div id={ids.cards}>
          <Cards
            theory={@theory}
            inspected={@gaze.panel}
            grid={@grid}
            carried={edit @carried}
            on.arrange={office.arrange(number, value)}
          />
        </div>
      </section>
    </main>
  }
}

view Prompt(clerk_says: Text?) {
  <div class="prompt" role="status">
    if clerk_says is some(words) {
      <p class="clerk"><b>"The clerk coughs. "</b><q>{words}</q></p>
    } else {
      <p class="instruction">
        "Drag the poses into the order in which he did them, first to last. "
        "Right first time, without the clerk, earns gold."
      </p>
    }
  </div>
}
