// He's a jointed paper puppet. A stance is given as seen from his front, so his left is toward +x,
// and the floor is at y = 0.
import ../rules/poses { Panel }
import ./geometry { Frame, Point, mix, mix_angles }

pub const upper_arm = 78.0
pub const forearm = 74.0

// From the elbow to the middle of the hand.
const reach = 88.0

pub data Arm { upper: F64, lower: F64, wrist_stretch: F64 = 0.0 }
pub data Leg { knee: Point, foot: Point }
pub type Side = left | right

pub fn Arm.new(upper: F64, lower: F64) -> Arm { Arm { upper, lower } }

pub fn Leg.new(knee_x: F64, knee_y: F64, foot_x: F64, foot_y: F64) -> Leg {
  Leg { knee: Point(knee_x, knee_y), foot: Point(foot_x, foot_y) }
}

// By default he stands for inspection.
pub data Stance {
  // This is 1 when he faces the audience and -1 when he faces away.
  facing: F64 = 1.0,
  hip: Point = Point(0, -135),
  lean: F64 = 0.0,
  bend: F64 = 0.0,
  squash: F64 = 1.0,
  head_tilt: F64 = 0.0,
  left_arm: Arm = Arm(26, 44),
  right_arm: Arm = Arm(154, 136),
  left_leg: Leg = Leg(28, -68, 26, -8),
  right_leg: Leg = Leg(-28, -68, -26, -8),
  // This arm is drawn over the other.
  near_arm: Side = :right,
  irons_by_foot: Bool = false,
  iron: Frame = Frame { origin: Point(-196, -160), angle: 0.0 },
  // How far the trapeze has been let down, from 0 to 1.
  trapeze: F64 = 0.0,
}

pub fn Stance.pelvis(self) -> Frame { Frame { origin: @hip, angle: @lean } }

pub fn Stance.waist(self) -> Frame { @pelvis().moved(0, -58.0 * @squash, turn: @bend) }

pub fn Stance.head(self) -> Frame { @panel(:collar).moved(0, -50, turn: @head_tilt) }

pub fn Stance.arm(self, side: Side) -> Arm {
  if side == :left { @left_arm } else { @right_arm }
}

pub fn Stance.shoulder(self, side: Side) -> Frame {
  origin = @waist().point(if side == :left { 62.0 } else { -62.0 }, -82.0 * @squash)
  Frame { origin, angle: @arm(side).upper }
}

pub fn Stance.elbow(self, side: Side) -> Frame {
  Frame { origin: @shoulder(side).point(upper_arm, 0), angle: @arm(side).lower }
}

pub fn Stance.hand(self, side: Side) -> Frame {
  @elbow(side).moved(reach + @arm(side).wrist_stretch, 0)
}

// The middle of a panel.
pub fn Stance.panel(self, panel: Panel) -> Frame {
  match panel {
    :collar => @waist().moved(0, -104.0 * @squash - 17.0)
    :left_shoulder => @shoulder(:left).moved(upper_arm / 2.0, 0)
    :right_shoulder => @shoulder(:right).moved(upper_arm / 2.0, 0)
    :left_cuff => @elbow(:left).moved(forearm / 2.0, 0)
    :right_cuff => @elbow(:right).moved(forearm / 2.0, 0)
    :front => @waist().moved(0, -52.0 * @squash)
    :yoke => @waist().moved(0, -81.0 * @squash)
    :back => @waist().moved(0, -29.0 * @squash)
    :paunch | :tail => @pelvis().moved(0, -25.0 * @squash)
  }
}

// Bends an arm so that its hand is at the target. If the sleeve is too short, he has more wrist.
// `elbow_side` is 1 or -1, for the two ways in which the elbow could point.
pub fn Stance.reach_for(edit self, side: Side, target: Point, elbow_side: F64) {
  shoulder = @shoulder(side).origin
  distance = shoulder.distance_to(target)
  cosine =
    (upper_arm * upper_arm + distance * distance - reach * reach) / (2.0 * upper_arm * distance)
  upper = shoulder.angle_to(target) + elbow_side * cosine.clamp(-1, 1).acos().to_degrees()
  elbow = Frame { origin: shoulder, angle: upper }.point(upper_arm, 0)
  arm = Arm {
    upper,
    lower: elbow.angle_to(target),
    wrist_stretch: elbow.distance_to(target) - reach,
  }

  if side == :left { @left_arm = arm } else { @right_arm = arm }
  @near_arm = side
}

// Part of the way to another stance. He needs both hands for this, so he tosses the iron.
pub fn Stance.toward(self, next: Stance, part: F64) -> Stance {
  carried = @iron.origin.toward(next.iron.origin, part)
  Stance {
    facing: mix(@facing, next.facing, part),
    hip: @hip.toward(next.hip, part),
    lean: mix(@lean, next.lean, part),
    bend: mix(@bend, next.bend, part),
    squash: mix(@squash, next.squash, part),
    head_tilt: mix(@head_tilt, next.head_tilt, part),
    left_arm: @left_arm.toward(next.left_arm, part),
    right_arm: @right_arm.toward(next.right_arm, part),
    left_leg: @left_leg.toward(next.left_leg, part),
    right_leg: @right_leg.toward(next.right_leg, part),
    near_arm: if part < 0.5 { @near_arm } else { next.near_arm },
    irons_by_foot: if part < 0.5 { @irons_by_foot } else { next.irons_by_foot },
    iron: Frame {
      origin: Point(carried.x, carried.y - 640.0 * part * (1.0 - part)),
      angle: mix(@iron.angle, next.iron.angle + 360.0, part),
    },
    trapeze: mix(@trapeze, next.trapeze, part),
  }
}

fn Arm.toward(self, next: Arm, part: F64) -> Arm {
  Arm {
    upper: mix_angles(@upper, next.upper, part),
    lower: mix_angles(@lower, next.lower, part),
    wrist_stretch: mix(@wrist_stretch, next.wrist_stretch, part),
  }
}

fn Leg.toward(self, next: Leg, part: F64) -> Leg {
  Leg { knee: @knee.toward(next.knee, part), foot: @foot.toward(next.foot, part) }
}
