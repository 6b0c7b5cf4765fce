// The bill's poses as cards, to be put in order.
import extra/sortable { Move, Sortable }
import ../art/contortions { contortion }
import ../art/inks { chalk }
import ../art/man { Costume, Man }
import ../rules/poses { Panel, Pose, trapeze }
import ../rules/shirt { Shirt, draught }

// Each card highlights the `inspected` panel, if it names it.
pub view Cards(theory: [Pose], inspected: Panel, on.arrange: List<Pose>) {
  fn move_card(move: Move<Pose>) {
    var moved: List<Pose> = theory
    move.apply(edit moved, pose => pose)
    on.arrange(moved)
  }

  <Sortable
    class="cards"
    items={theory}
    id={pose => pose}
    name={pose => "The {pose.title}"}
    label="Your theory"
    flow={:across}
    on.move={move_card(value)}
  >
    view row(pose) {
      <Card pose={pose} place={theory.find(pose) else 0} inspected={inspected}/>
    }
  </Sortable>
}

pub view Card(pose: Pose, place: Int, inspected: Panel? = none) {
  <div class="pose-card" style.border-top-color={chalk(pose)}>
    <span class="place">"{place + 1}"</span>
    <Plate pose={pose}/>
    <div>
      <h3>{pose.title}</h3>
      <Effects pose={pose} inspected={inspected}/>
    </div>
  </div>
}

pub view Effects(pose: Pose, inspected: Panel? = none) {
  <p>
    <em>
      if pose.scorches { "Irons & scorches " } else { "Irons " }
    </em>
    <b class.inspected={inspected == pose.irons}>{pose.irons.label}</b>
  </p>
  <p>
    <em>"Creases "</em>
    for index, panel in pose.rumpled_panels() key panel {
      if index > 0 { ", " }
      <span class.inspected={inspected == panel}>{panel.label}</span>
    }
  </p>
  if pose == trapeze { <p><em>"Cools "</em>"the iron {1 + draught} shades"</p> }
}

// A picture of the pose, done in a fresh shirt.
pub view Plate(pose: Pose) {
  <svg class="plate" viewBox="-240 -445 480 470" aria-hidden="true">
    <circle cy="-205" r="205" fill={chalk(pose)} opacity="0.4"/>
    <Man stance={contortion(pose)} costume={Costume { shirt: Shirt([pose]) }}/>
  </svg>
}
