import ../rules/poses { Panel }
import ../rules/shirt { Cloth }
import ./folds { Fold, Patch }
import ./inks { Shade, chalk }

// The sole of the iron, which is 100 long.
pub const sole = "M-48 -31 H-5 Q32 -30 52 0 Q32 30 -5 31 H-48 Q-53 0 -48 -31Z"

// The scorch and the creases of one panel, around the origin. A newer crease is drawn over an
// older.
pub view Marks(cloth: Cloth, panel: Panel, patch: Patch) {
  if cloth.scorch is some(shade) {
    <Scorch shade={Shade.all[shade]} size={min(patch.height / 80.0, patch.width / 130.0)}/>
  }
  for pose in cloth.creases {
    <path class="puckers" d={Fold(pose, panel, patch).puckers()}/>
  }
  for pose in cloth.creases {
    fold = Fold(pose, panel, patch)
    <g class="crease" data-pose={pose.name}>
      <path class="ridge" d={fold.outline()} stroke-width={fold.thickness * 0.9}/>
      <path
        class="chalk"
        d={fold.outline()}
        fill={chalk(pose)}
        stroke-width={fold.thickness * 0.18}
      />
      <path class="light" d={fold.lit_side()}/>
    </g>
  }
}

view Scorch(shade: Shade, size: F64) {
  <g class="scorch" fill={shade.color} transform="rotate(-12) scale({size * 1.1} {size})">
    <path class="singe" d={sole} stroke={shade.color}/>
    <path class="burn" d={sole}/>
    <path class="steam-holes" d="M-36 -21 H-6 Q22 -20 38 0 Q22 20 -6 21 H-38"/>
  </g>
}
