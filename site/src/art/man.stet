// Draws him in any stance, wearing any shirt.
import ../rules/poses { Panel }
import ../rules/shirt { Cloth, Shirt }
import ./head { BackOfHead, Face }
import ./marks { Marks }
import ./props { Iron, Trapeze, Waistcoat }
import ./stance { Leg, Side, Stance }
import ./tailoring { outline, patch_of }

// What he has on, and which panels the assessor has ringed.
pub data Costume { shirt: Shirt, has_waistcoat: Bool = false, ringed: List<Panel> = [] }

pub view Man(stance: Stance, costume: Costume, on.pick: Panel) {
  live is_facing = stance.facing >= 0.0
  live trunk: List<Panel> = if @is_facing { [:paunch, :front] } else { [:tail, :back, :yoke] }
  live far_arm = if stance.near_arm == :left { Side.right } else { Side.left }

  <g class="man" transform="scale({stance.facing.to_fixed(3)} 1)">
    <Tights stance={stance} side={:right}/>
    if not stance.irons_by_foot { <Tights stance={stance} side={:left}/> }
    if stance.trapeze > 0.0 { <Trapeze drop={stance.trapeze}/> }
    <path
      class="trunks"
      transform={stance.pelvis().svg()}
      d="M-54 -4 H54 L50 24 Q18 28 8 44 H-8 Q-18 28 -50 24Z"
    />
    // This fills the gap that opens when he bends.
    <ellipse class="linen" transform={stance.waist().svg()} rx="57" ry="36"/>
    for panel in @trunk {
      <g transform="{stance.panel(panel).svg()} scale(1 {stance.squash})">
        <Piece panel={panel} costume={costume} on.pick={on.pick(panel)}/>
      </g>
    }
    if costume.has_waistcoat {
      <g class="untouchable" transform={stance.waist().svg()}>
        <Waistcoat is_facing={@is_facing}/>
      </g>
    }
    <Sleeve stance={stance} side={@far_arm} costume={costume} on.pick={on.pick(value)}/>
    <g transform={stance.head().svg()}>
      if @is_facing { <Face/> } else { <BackOfHead/> }
    </g>
    <g transform={stance.panel(:collar).svg()}>
      <Piece panel={:collar} costume={costume} on.pick={on.pick(:collar)}/>
    </g>
    <Sleeve stance={stance} side={stance.near_arm} costume={costume} on.pick={on.pick(value)}/>
    if stance.irons_by_foot { <Tights stance={stance} side={:left}/> }
    <g class="untouchable" transform="{stance.iron.svg()} scale(-1 1)"><Iron/></g>
    for panel in costume.ringed if panel.shows_from(is_behind: not @is_facing) {
      <path
        class="ring untouchable"
        data-ringed={panel.name}
        transform={stance.panel(panel).svg()}
        d={outline(panel, 0)}
      />
    }
  </g>
}

view Sleeve(stance: Stance, side: Side, costume: Costume, on.pick: Panel) {
  live wrist = "M{stance.elbow(side).origin.svg()} L{stance.hand(side).origin.svg()}"
  live panels: List<Panel> = if side == :left {
    [:left_shoulder, :left_cuff]
  } else {
    [:right_shoulder, :right_cuff]
  }

  <path class="wrist-edge" d={@wrist}/>
  <path
    class="skin"
    transform={stance.hand(side).svg()}
    d="M-12 -9 Q-6 -20 2 -18 L1 -12 Q18 -13 18 0 Q18 13 0 13 Q-9 13 -12 9Z"
  />
  <path class="wrist" d={@wrist}/>
  for panel in @panels {
    <g transform={stance.panel(panel).svg()}>
      <Piece panel={panel} costume={costume} on.pick={on.pick(panel)}/>
    </g>
  }
}

view Piece(panel: Panel, costume: Costume, on.pick) {
  live is_covered = costume.has_waistcoat and panel.is_under_waistcoat
  live shown = if @is_covered { Cloth {} } else { costume.shirt.cloth(panel) }

  patch = patch_of(panel)

  // The keyboard reaches each panel by the tabs above the glass.
  <g class="piece" role="presentation" data-panel={panel.name} on.click={on.pick()}>
    <path
      class="linen"
      class.rumpled={not @shown.creases.is_empty()}
      d={outline(panel, @shown.creases.size)}
    />
    if panel is :front | :paunch {
      <path class="buttons" d="M0 {12.0 - patch.height / 2.0} V{patch.height / 2.0}"/>
    }
    if panel is :left_cuff | :right_cuff { <path class="seam" d="M22 -20 V20"/> }
    <Marks cloth={@shown} panel={panel} patch={patch}/>
  </g>
}

// A leg is a hose that curves through its knee.
view Tights(stance: Stance, side: Side) {
  (leg, outward) = if side == :left { (stance.left_leg, 1.0) } else { (stance.right_leg, -1.0) }
  hip = stance.pelvis().point(26.0 * outward, 0)
  bulge = hip.toward(leg.foot, 0.5).toward(leg.knee, 4.0 / 3.0)
  hose = "M{hip.svg()} C{bulge.svg()} {bulge.svg()} {leg.foot.svg()}"

  <path class="hose-edge" d={hose}/>
  <path class="hose" d={hose}/>
  <path class="hose stripes" d={hose}/>
  <path
    class="slipper"
    transform="translate({leg.foot.svg()}) scale({outward} 1)"
    d="M-15 -8 Q0 -2 14 -8 Q28 4 46 -2 Q44 14 20 14 H-12 Q-19 6 -15 -8Z"
  />
}
