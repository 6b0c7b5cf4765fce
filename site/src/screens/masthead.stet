// The top of a bill's screen.
import icons { Icon }
import ../art/woodtype { WoodType }
import ../rules/bills { Bill }
import ./handbook { Handbook }
import ./leaflet { Leaflet }
import ./programme { Programme }

pub view Masthead(number: Int, bill: Bill) {
  var shows_handbook = false
  var shows_programme = false

  <header class="masthead">
    <a href="?" aria-label="The Great Self-Ironing Man">
      <svg viewBox="-810 -6 1270 118" aria-hidden="true">
        <g class="pale" transform="translate(-640 20) scale(0.62)"><WoodType words="THE GREAT"/></g>
        <WoodType words="SELF-IRONING MAN"/>
      </svg>
    </a>
    <hgroup>
      <h1>"Bill {number}: {bill.town}"</h1>
      <p>{bill.boast}</p>
    </hgroup>
    <nav>
      <button on.click={@shows_handbook = true}>
        <Icon name={icons.book_open}/>"Book of poses"
      </button>
      <button on.click={@shows_programme = true}><Icon name={icons.ticket}/>"Programme"</button>
    </nav>
  </header>
  if @shows_handbook {
    <Leaflet title="The book of poses" on.close={@shows_handbook = false}>
      <Handbook poses={bill.case.poses}/>
    </Leaflet>
  }
  if @shows_programme {
    <Leaflet title="The season's programme" on.close={@shows_programme = false}>
      <Programme on.choose={@shows_programme = false}/>
    </Leaflet>
  }
}
