import router
import ./rules/bills { BillNumber, bill }
import ./screens/assessment { Assessment }

// The address says which bill is open, so that Back works and a bill can be sent to a friend.
fn open_bill() -> BillNumber? { BillNumber.of(try (try router.query("bill")).to_int()) }

view Page() {
  number: BillNumber = open_bill() else 1

  <div class="hoarding"><Assessment number={number} bill={bill(number)} key={number}/></div>
}
