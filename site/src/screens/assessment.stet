// The screen on which one bill is assessed.
import ../office
import ../rules/bills { BillNumber, bill }
import ./inspection { Claimant, Gaze, Glass }
import ./theory { Cards }

pub view Assessment(number: BillNumber) {
  live shown = bill(number)
  live theory = office.ledger.docket(number).theory_for(@shown.case)
  var gaze = Gaze {}

  <main class="assessment">
    <section class="sheet memo">
      <h2>"Memo from the Company"</h2>
      <p>{@shown.memo}</p>
    </section>
    <Claimant case={@shown.case} gaze={edit @gaze}/>
    <Glass case={@shown.case} gaze={edit @gaze}/>
    <section class="sheet theory">
      <header>
        <h2>"Your theory"</h2>
        <p>"Drag the poses into the order in which he did them, first to last."</p>
      </header>
      <Cards theory={@theory} inspected={@gaze.panel} on.arrange={office.arrange(number, value)}/>
    </section>
  </main>
}
