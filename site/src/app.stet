import router
import ./rules/bills { BillNumber, bill }
import ./screens/assessment { Assessment }
import ./screens/masthead { Masthead }
import ./screens/poster { Poster }

// The address says which bill is open, so that Back works and a bill can be sent to a friend.
fn open_bill() -> BillNumber? {
  text = try router.query("bill")
  BillNumber.of(try text.to_int())
}

view Page() {
  task start_at_the_top {
    restart on open_bill()

    Window.scroll_to("hoarding")
  }

  <div id="hoarding" class="hoarding">
    if open_bill() is some(number) { <Engagement number={number} key={number}/> } else { <Poster/> }
  </div>
}

view Engagement(number: BillNumber) {
  live tonight = bill(number)

  <Masthead number={number} bill={@tonight}/>
  <Assessment number={number} bill={@tonight}/>
}
