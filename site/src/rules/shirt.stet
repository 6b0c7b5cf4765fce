// What an order of poses does to a fresh shirt. No order has the same pose twice.
import ./poses { Panel, Pose, rumples, trapeze }

// The iron cools by a shade with each pose, and by this many more in the draught of the trapeze.
pub const draught = 2

// The marks on one panel. The creases run from the oldest to the newest. The scorch is a shade,
// where 0 is the darkest.
pub data Cloth { creases: List<Pose> = [], scorch: Int? = none }

pub type Shirt { panels: List<Cloth> } where panels.size == Panel.all.size

// The shirt as it is after these poses.
pub fn Shirt.new(order: [Pose]) -> Shirt {
  claim every panel: Panel { result.cloth(panel) == cloth_after(order, panel) }

  Shirt { panels: Panel.all.map(panel => cloth_after(order, panel)) }
}

pub fn Shirt.cloth(self, panel: Panel) -> Cloth { @panels[Int(panel)] }

pub fn cloth_after(order: [Pose], panel: Panel) -> Cloth {
  pose = panel.ironed_by()
  place = order.find(pose) else return Cloth { creases: creases_from(order, panel) }

  Cloth {
    creases: creases_from(order[place..], panel),
    scorch: if pose.scorches { shade_at(order, place) } else { none },
  }
}

fn creases_from(poses: [Pose], panel: Panel) -> List<Pose> {
  poses.filter(pose => rumples(pose, panel))
}

// The shade that the iron would scorch, once `place` poses of the order are done.
pub fn shade_at(order: [Pose], place: Size) -> Int {
  if order.find(trapeze) is some(swing) and swing < place { place + draught } else { place }
}

pub proof fn later_scorches_are_paler(order: [Pose], earlier: Size, later: Size) {
  require earlier < later
  claim shade_at(order, earlier) < shade_at(order, later)
}

pub proof fn the_iron_cools_by_one_or_three(order: [Pose], place: Size) {
  require order.all_distinct(pose => pose) and place < order.size
  claim shade_at(order, 0) == 0
  claim shade_at(order, place + 1) - shade_at(order, place)
    == if order[place] == :bat { 3 } else { 1 }
}

// He starts in a fresh shirt.
claim every panel: Panel { cloth_after([], panel) == Cloth {} }

// Whatever came before, a pose wipes the panel that it irons, lays its crease over any others on
// the panels that it rumples, and leaves the rest alone.
pub proof fn a_pose_always_does_the_same(done: [Pose], pose: Pose, order: [Pose], panel: Panel) {
  require order == done + [pose] and not done.has(pose)

  spec before = cloth_after(done, panel).creases
  spec after = cloth_after(order, panel).creases
  claim if pose.irons == panel { after.is_empty() }
  claim if rumples(pose, panel) { after == before + [pose] }
  claim if pose.irons != panel and not rumples(pose, panel) { after == before }
}

// A pose only scorches the panel that it irons, in the iron's shade, and no scorch is ironed out.
pub proof fn a_scorch_stays(done: [Pose], pose: Pose, order: [Pose], panel: Panel) {
  require order == done + [pose] and not done.has(pose)

  spec after = cloth_after(order, panel).scorch
  claim if pose.irons == panel and pose.scorches {
    after == shade_at(order, done.size)
  } else {
    after == cloth_after(done, panel).scorch
  }
}
