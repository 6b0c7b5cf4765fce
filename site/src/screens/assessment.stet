// The screen on which one bill is assessed.
import ../rules/bills { BillNumber, bill }
import ./inspection { Claimant, Gaze, Glass }

pub view Assessment(number: BillNumber) {
  live shown = bill(number)
  var gaze = Gaze {}

  <main class="assessment">
    <section class="sheet memo">
      <h2>"Memo from the Company"</h2>
      <p>{@shown.memo}</p>
    </section>
    <Claimant case={@shown.case} gaze={edit @gaze}/>
    <Glass case={@shown.case} gaze={edit @gaze}/>
  </main>
}
