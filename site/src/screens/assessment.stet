// The screen on which one bill is assessed.
import ../office
import ../rules/bills { Bill, BillNumber }
import ../rules/poses { Pose }
import ./desk { Desk }
import ./ids
import ./inspection { Claimant, Gaze, Glass }
import ./leaves { Leaf }
import ./papers { Papers }
import ./performance { Performance }
import ./theory { Cards }
import ./theory_sheet { TheorySheet }
import ./tutor { Tutor, tutorial }
import ./worksheet { InHand, WorksheetPage }

pub view Assessment(number: BillNumber, bill: Bill) {
  // A performance takes the desk's place, and one leaf takes another's. These are kept here so that
  // they outlast both.
  var gaze = Gaze()
  var leaf = Leaf.memo
  var in_hand = InHand(bill.case.poses)
  live workings = office.workings(number, bill.case.poses)
  live tutoring = tutorial(number, bill.case, @workings, on.point_at: @gaze.look_at(value))

  // This is a copy, so that another tab can't change a theory while he's performing it.
  var on_stage: List<Pose>? = none

  // The order that shows while a card is lifted.
  var carried: List<Pose>? = none

  live docket = office.ledger.docket(number)
  live theory = @docket.theory_for(bill.case)
  live remark = @docket.remark_on_show(bill.case)
  live order: List<Pose> = @carried else @theory

  fn ask_clerk() {
    office.note_question(number, bill.case.remarks_on(@theory))
    if @remark is some(:objection(:seen(finding))) { @gaze.look_at(finding.panel) }
  }

  // The result goes in the ledger at once, so walking out early doesn't spare a wrong theory.
  fn perform() {
    @on_stage = @theory
    office.note_performance(number, @theory, bill.case.differences(@theory).is_empty())
  }

  if @on_stage is some(performed) {
    <Performance
      case={bill.case}
      theory={performed}
      docket={@docket}
      on.leave={
        @on_stage = none
        Window.focus(ids.perform)
      }
    />
  } else {
    <main class="assessment">
      <Desk
        case={bill.case}
        leaf={edit @leaf}
        broken_pins={@workings.sheet.count_broken_pins(bill.case.poses, @order)}
      >
        view papers() {
          <Papers bill={bill} jottings={@docket.jottings} on.jot={office.jot(number, value)}/>
        }
        view evidence() {
          <Claimant case={bill.case} gaze={edit @gaze}/>
          <Glass case={bill.case} gaze={edit @gaze}/>
        }
        view worksheet(leaves) {
          <WorksheetPage
            poses={bill.case.poses}
            order={@order}
            workings={@workings}
            leaves={leaves}
            in_hand={edit @in_hand}
            ringed={@tutoring.step?.ringed() else []}
          >
            <Tutor
              poses={bill.case.poses}
              step={@tutoring.step}
              is_settled={@docket.is_settled}
              on.ask={@tutoring.ask()}
              on.accept={@workings.make(value)}
            />
          </WorksheetPage>
        }
      </Desk>
      <TheorySheet
        case={bill.case}
        seal={@docket.seal()}
        remark={@remark}
        on.ask={ask_clerk()}
        on.perform={perform()}
      >
        <Cards
          theory={@theory}
          inspected={@gaze.panel}
          grid={@workings.sheet.grid}
          carried={edit @carried}
          on.arrange={office.arrange(number, value)}
        />
      </TheorySheet>
    </main>
  }
}
