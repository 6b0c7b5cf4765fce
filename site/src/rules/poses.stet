// The parts of the shirt, and the contortion that each of them demands.

// Left and right are always his own.
pub table Panel  | label: Str       | is_under_waistcoat: Bool {
  collar         | "collar"         | false
  left_shoulder  | "left shoulder"  | false
  right_shoulder | "right shoulder" | false
  left_cuff      | "left cuff"      | false
  right_cuff     | "right cuff"     | false
  front          | "front"          | true
  paunch         | "paunch"         | true
  yoke           | "yoke"           | false
  back           | "back"           | true
  tail           | "tail"           | false
}

pub table Pose | title: Str   | irons: Panel    | scorches: Bool {
  owl          | "Owl"        | :collar         | true
  teapot       | "Teapot"     | :left_shoulder  | false
  pretzel      | "Pretzel"    | :right_shoulder | false
  archer       | "Archer"     | :left_cuff      | false
  flamingo     | "Flamingo"   | :right_cuff     | false
  limbo        | "Limbo"      | :front          | true
  magistrate   | "Magistrate" | :paunch         | false
  scorpion     | "Scorpion"   | :yoke           | true
  concertina   | "Concertina" | :back           | false
  bat          | "Bat"        | :tail           | false
}

// The one pose that he does on the trapeze.
pub const trapeze = Pose.bat

// This depends on nothing but the pose, so a pose always makes the same creases.
pub table rumples(pose: Pose, panel: Panel) -> Bool {
  :owl        | :left_shoulder or :right_shoulder or :yoke => true
  :teapot     | :collar or :right_cuff or :front        => true
  :pretzel    | :collar or :left_cuff or :paunch        => true
  :archer     | :right_shoulder or :right_cuff or :back => true
  :flamingo   | :left_cuff or :paunch or :tail          => true
  :limbo      | :yoke or :back or :tail                 => true
  :magistrate | :front or :back or :tail                => true
  :scorpion   | :right_shoulder or :left_cuff or :right_cuff => true
  :concertina | :left_shoulder or :front or :paunch     => true
  :bat        | :collar or :left_shoulder or :yoke      => true
  _           | _                                       => false
}

// A pose only creases other parts than the one that it irons.
claim every pose: Pose { not rumples(pose, pose.irons) }
claim every pose: Pose { Panel.all.count(panel => rumples(pose, panel)) == 3 }
claim Pose.all.count(pose => pose.scorches) == 3

pub fn Panel.ironed_by(self) -> Pose {
  claim every pose: Pose { (pose.irons == self) == (pose == result) }

  Pose.all.first_where(pose => pose.irons == self) else panic("every panel has a pose")
}

// The collar and the sleeves can be seen from either side.
pub fn Panel.shows_from(self, is_behind: Bool) -> Bool {
  if is_behind { self is not :front | :paunch } else { self is not :yoke | :back | :tail }
}

claim every panel: Panel { panel.shows_from(false) or panel.shows_from(true) }

pub fn Panel.rumpled_by(self) -> List<Pose> { Pose.all.filter(pose => rumples(pose, self)) }

pub fn Pose.rumpled_panels(self) -> List<Panel> { Panel.all.filter(panel => rumples(self, panel)) }
