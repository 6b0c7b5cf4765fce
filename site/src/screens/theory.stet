// The bill's poses as cards, to be put in order.
import browser
import extra/sortable { Move }
import ../art/contortions { contortion }
import ../art/inks { chalk }
import ../art/man { Costume, Man }
import ../rules/poses { Panel, Pose, trapeze }
import ../rules/reasoning { Grid }
import ../rules/shirt { Shirt, draught }
import ./parts { Warning }

// Each card highlights the `inspected` panel, if it names it. A click on a button that's marked
// `data-puts-down` puts a lifted card down where it's shown, before that button's handler runs.
// While a card is being carried, `carried` is the order that shows.
pub view Cards(
  theory: [Pose],
  inspected: Panel,
  grid: Grid,
  edit carried: List<Pose>?,
  on.arrange: List<Pose>,
) {
  // extra/sortable has no call that lets go of a card, so a new key replaces the row.
  var times_put_down = 0

  <Row
    key={@times_put_down}
    theory={theory}
    inspected={inspected}
    grid={grid}
    carried={edit @carried}
    on.arrange={on.arrange(value)}
    on.put_down={
      on.arrange(value)
      @times_put_down += 1
    }
  />
}

view Row(
  theory: List<Pose>,
  inspected: Panel,
  grid: Grid,
  edit carried: List<Pose>?,
  on.arrange: List<Pose>,
  on.put_down: List<Pose>,
) {
  live board = sortable.board(
    [theory],
    pose => pose,
    pose => "The {pose.title}",
    flow: :across,
    on.move: on.arrange(moved(theory, value)),
  )

  live planned = @board.planned.map(move => moved(theory, move))
  live shown: List<Pose> = @planned else theory

  task tell_what_is_carried {
    restart on @planned

    @carried = @planned
  }

  // extra/sortable abandons a move at a click elsewhere, before the button hears it. This listens
  // on the window, to hear it sooner.
  fn hear_click(target: Element?) {
    if @board.planned is not none and target?.closest("[data-puts-down]") is not none {
      on.put_down(@shown)
    }
  }

  <sortable.Column
    class="cards"
    style.--count="{theory.size}"
    board={@board}
    index={0}
    label="Your theory"
    on.mount={window.on_click(click => hear_click(click.target?.as<Element>()), capture: true)}
  >
    view row(pose) {
      place = @shown.find(pose) else 0
      <Card
        pose={pose}
        place={place}
        inspected={inspected}
        is_crossed_out={not grid.is_open(pose, place)}
      />
    }
  </sortable.Column>
}

fn moved(take theory: List<Pose>, move: Move<Pose>) -> List<Pose> {
  move.apply(edit theory, pose => pose)
  theory
}

pub view Card(pose: Pose, place: Int, inspected: Panel? = none, is_crossed_out: Bool = false) {
  <div class="pose-card" style.border-top-color={chalk(pose)}>
    <span class="place">"{place + 1}"</span>
    <Plate pose={pose}/>
    <div>
      if is_crossed_out { <Warning>"Crossed out"</Warning> }
      <h3>{pose.title}</h3>
      <Effects pose={pose} inspected={inspected}/>
    </div>
  </div>
}

pub view Effects(pose: Pose, inspected: Panel? = none) {
  <p>
    <em>
      if pose.scorches { "Irons & scorches " } else { "Irons " }
    </em>
    <b class.inspected={inspected == pose.irons}>{pose.irons.label}</b>
  </p>
  <p>
    <em>"Creases "</em>
    for index, panel in pose.rumpled_panels() key panel {
      if index > 0 { ", " }
      <span class.inspected={inspected == panel}>{panel.label}</span>
    }
  </p>
  if pose == trapeze { <p><em>"Cools "</em>"the iron {1 + draught} shades"</p> }
}

// A picture of the pose, done in a fresh shirt.
pub view Plate(pose: Pose) {
  <svg class="plate" viewBox="-240 -445 480 470" aria-hidden="true">
    <circle cy="-205" r="205" fill={chalk(pose)} opacity="0.4"/>
    <Man stance={contortion(pose)} costume={Costume { shirt: Shirt([pose]) }}/>
  </svg>
}
