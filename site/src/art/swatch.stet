// One panel of the shirt, spread out flat, with a name tag on each crease.
import ../rules/poses { Panel, Pose }
import ../rules/shirt { Cloth }
import ./folds { Fold, Patch }
import ./geometry { Point }
import ./inks { Shade, chalk }
import ./marks { Marks }

const patch = Patch(270, 160)

pub view Swatch(cloth: Cloth, panel: Panel) {
  <svg class="swatch" viewBox="-170 -98 340 196" role="img" aria-label={describe(cloth)}>
    <Marks cloth={cloth} panel={panel} patch={patch}/>
    // The tags are in a fixed order, so that only the crossings tell the creases' ages.
    for pose in Pose.all if cloth.creases.has(pose) {
      <Tag pose={pose} at={Fold(pose, panel, patch).from}/>
    }
    if cloth == Cloth {} { <text class="aside" y="6">"Not a mark on it."</text> }
  </svg>
}

pub view CoveredSwatch() {
  <svg
    class="swatch covered"
    viewBox="-170 -98 340 196"
    role="img"
    aria-label="Under the waistcoat."
  >
    for y in [-52, 52] { <circle class="brass" cy={y} r="13"/> }
    <text class="aside" y="6">"Under the waistcoat."</text>
  </svg>
}

view Tag(pose: Pose, at: Point) {
  width = F64(pose.title.size) * 7.0 + 16.0

  <g class="tag" transform="translate({at.svg()})">
    <rect x={-width / 2.0} y="-10" width={width} height="20" rx="10" stroke={chalk(pose)}/>
    <text y="4.5">{pose.title}</text>
  </g>
}

// All that the picture shows, in words.
pub fn describe(cloth: Cloth) -> Text {
  titles = cloth.creases.reversed().map(pose => pose.title)
  creases = match titles {
    [] => "No creases."
    [only] => "Creased by the {only}."
    else => "{titles.join(" across ")}."
  }

  shade = cloth.scorch else return creases
  "{creases} Scorched {Shade.all[shade].name}, shade {shade + 1}."
}

expect describe(Cloth { creases: [:bat, :teapot], scorch: 5 })
  == "Teapot across Bat. Scorched toast, shade 6."
