// The top of a bill's screen.
import icons { Icon }
import widgets/dialog
import ../art/woodtype { WoodType }
import ../rules/bills { Bill }
import ./handbook { Handbook }
import ./programme { Programme }
import ./shape

pub view Masthead(number: Int, bill: Bill) {
  var shows_handbook = false
  var shows_programme = false

  <header class="masthead">
    <a href="?" aria-label="The Great Self-Ironing Man">
      <svg viewBox="-810 -6 1270 118" aria-hidden="true">
        <g class="pale" transform="translate(-640 20) scale(0.62)"><WoodType words="THE GREAT"/></g>
        <WoodType words="SELF-IRONING MAN"/>
      </svg>
    </a>
    <hgroup>
      <h1>"Bill {number}: {bill.town}"</h1>
      <p>{bill.boast}</p>
    </hgroup>
    <nav>
      <button on.click={@shows_handbook = true}>
        <Icon name={icons.book_open}/>"Book of poses"
      </button>
      <button on.click={@shows_programme = true}><Icon name={icons.ticket}/>"Programme"</button>
    </nav>
  </header>
  if @shows_handbook {
    <Leaflet title="The book of poses" on.close={@shows_handbook = false}>
      <Handbook poses={bill.case.poses}/>
    </Leaflet>
  }
  if @shows_programme {
    <Leaflet title="The season's programme" on.close={@shows_programme = false}>
      <Programme on.choose={@shows_programme = false}/>
    </Leaflet>
  }
}

pub view Leaflet(title: Str, is_broad: Bool = false, on.close, children: view()) {
  // The browser gives the focus back without scrolling, though the window may have changed shape.
  task show_the_focus_on_closing {
    on_exit(() => shape.show_the_focus())
    await until false
  }

  <dialog.Dialog class="leaflet" class.broad={is_broad} aria-label={title} on.close={on.close()}>
    <header><h2>{title}</h2><button on.click={on.close()}>"Close"</button></header>
    children()
  </dialog.Dialog>
}
