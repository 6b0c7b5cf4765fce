// How he stands for each pose.
import ../rules/poses { Pose }
import ./geometry { Frame, Point }
import ./stance { Arm, Leg, Stance }

// The iron is put on the panel that the rules say it irons, and a limb is sent to hold it.
// `stroke` slides it to and fro, from -1 to 1.
pub fn contortion(pose: Pose, stroke: F64 = 0.0) -> Stance {
  var stance = body(pose)
  stance.iron = Frame { origin: stance.panel(pose.irons).point(16.0 * stroke, 0), angle: 0.0 }
  handle = stance.iron.point(0, -22)
  match pose {
    :scorpion => stance.left_leg.foot = handle
    :bat => stance.reach_for(:right, handle, -1)
    :owl | :teapot | :archer | :magistrate | :concertina => stance.reach_for(:right, handle, 1)
    :flamingo => stance.reach_for(:left, handle, 1)
    :pretzel | :limbo => stance.reach_for(:left, handle, -1)
  }

  stance
}

fn body(pose: Pose) -> Stance {
  match pose {
    :owl => Stance {
      hip: Point(0, -85),
      head_tilt: 180,
      left_arm: Arm(20, 115),
      left_leg: Leg(80, -62, 16, -8),
      right_leg: Leg(-80, -62, -16, -8),
    }
    :teapot => Stance {
      hip: Point(-25, -135),
      lean: 10,
      bend: 12,
      left_arm: Arm(-35, 15),
      left_leg: Leg(0, -68, -8, -8),
      right_leg: Leg(-145, -150, -78, -222),
    }
    :pretzel => Stance {
      hip: Point(0, -122),
      lean: 22,
      bend: -44,
      head_tilt: 25,
      right_arm: Arm(-155, -65),
      left_leg: Leg(-52, -58, 48, -8),
      right_leg: Leg(56, -66, -48, -8),
    }
    :archer => Stance {
      hip: Point(-10, -105),
      lean: -6,
      bend: -10,
      head_tilt: -8,
      left_arm: Arm(-24, -24),
      left_leg: Leg(88, -88, 98, -8),
      right_leg: Leg(-88, -48, -152, -8),
    }
    :flamingo => Stance {
      lean: -5,
      bend: -6,
      head_tilt: 12,
      right_arm: Arm(165, -100),
      left_leg: Leg(108, -108, 4, -66),
      right_leg: Leg(-14, -68, -12, -8),
    }
    :limbo => Stance {
      hip: Point(70, -120),
      lean: -56,
      bend: -28,
      head_tilt: -12,
      right_arm: Arm(118, 176),
      left_leg: Leg(170, -125, 160, -8),
      right_leg: Leg(118, -72, 84, -8),
    }
    :magistrate => Stance {
      hip: Point(0, -98),
      left_arm: Arm(12, -88),
      left_leg: Leg(104, -84, -62, -76),
      right_leg: Leg(-66, -78, -58, -8),
    }
    :scorpion => Stance {
      facing: -1,
      hip: Point(20, -318),
      lean: 172,
      bend: 8,
      left_arm: Arm(100, 86),
      right_arm: Arm(25, -50),
      irons_by_foot: true,
      left_leg: Leg(-130, -290, 0, 0),
      right_leg: Leg(50, -400, -40, -428),
    }
    :concertina => Stance {
      facing: -1,
      hip: Point(0, -52),
      squash: 0.62,
      left_arm: Arm(-40, 50),
      left_leg: Leg(112, -52, 40, -8),
      right_leg: Leg(-112, -52, -40, -8),
    }
    :bat => Stance {
      facing: -1,
      hip: Point(0, -318),
      lean: 180,
      trapeze: 1,
      left_arm: Arm(-150, 140),
      left_leg: Leg(-28, -375, -30, -424),
      right_leg: Leg(28, -375, 30, -424),
    }
  }
}
