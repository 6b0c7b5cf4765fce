// A ticket for each bill, with the seal that it has earned.
import ../office
import ../rules/bills { season }
import ./parts { Rosette }

pub view Programme(on.choose) {
  live next_on_tour = office.ledger.first_unsettled(from: season.size + 1)

  <ol class="programme">
    for index, booking in season key index {
      <li>
        <a href="?bill={index + 1}" on.click={on.choose()}>
          <span class="stub">"{index + 1}"</span>
          <span class="town">{booking.town}</span>
          if office.ledger.docket(index + 1).seal() is some(seal) { <Rosette seal={seal}/> }
        </a>
      </li>
    }
    <li class="tour">
      <a href="?bill={@next_on_tour}" on.click={on.choose()}>
        <span class="stub">"{@next_on_tour}"</span>
        <span class="town">"The endless tour, with a new shirt in every town"</span>
      </a>
    </li>
  </ol>
}
