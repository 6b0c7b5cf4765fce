// The shapes of the creases. Three poses can crease each panel, and they lie along the three sides
// of a triangle, so that any two of them cross, in a place where the third can't hide it.
import math { pi }
import ../rules/poses { Panel, Pose }
import ./geometry { Frame, Point, polygon }

pub data Patch { width: F64, height: F64 }

pub fn Patch.new(width: F64, height: F64) -> Patch { Patch { width, height } }

pub data Fold { from: Point, to: Point, thickness: F64, kinks: Int }

// These go from -1 to 1 across the patch.
const sides = [
  (Point(-0.92, 0.26), Point(0.92, 0.42)),
  (Point(0.36, -0.86), Point(-0.74, 0.86)),
  (Point(0.68, 0.86), Point(-0.42, -0.84)),
]

pub fn Fold.new(pose: Pose, panel: Panel, patch: Patch) -> Fold {
  side = panel.rumpled_by().find(pose) else panic("this pose doesn't crease this panel")
  (from, to) = sides[side]

  // Every other panel has its triangle upside down, for variety.
  half_height = if Int(panel) % 2 == 0 { patch.height / 2.0 } else { -patch.height / 2.0 }
  Fold {
    from: Point(from.x * patch.width / 2.0, from.y * half_height),
    to: Point(to.x * patch.width / 2.0, to.y * half_height),
    thickness: (patch.width * patch.height).sqrt() * 0.045,
    kinks: 6 + Int(pose) % 4 * 2,
  }
}

pub fn Fold.outline(self) -> Text { polygon(@edge(1) + @edge(-1).reversed()) }

pub fn Fold.lit_side(self) -> Text { polygon(@edge(1) + @edge(0).reversed()) }

// The slivers of shadow where the cloth is dragged toward the crease.
pub fn Fold.puckers(self) -> Text {
  var path = ""
  for kink in 1..@kinks {
    root = @spine(kink).moved(0, 0, turn: if kink % 2 == 0 { 48.0 } else { -128.0 })
    length = @thickness * @swell(kink).powi(3) * F64(5 + kink % 3)
    path.add(polygon([
      root.point(0, @thickness),
      root.point(length, 0),
      root.point(0, -@thickness),
    ]))
  }

  path
}

fn Fold.edge(self, side: F64) -> List<Point> {
  List.filled_by(@kinks + 1, kink => @spine(kink).point(0, side * @thickness * @swell(kink)))
}

fn Fold.spine(self, kink: Int) -> Frame {
  straight = Frame {
    origin: @from.toward(@to, F64(kink) / F64(@kinks)),
    angle: @from.angle_to(@to),
  }

  straight.moved(0, @thickness * if kink % 2 == 0 { 0.4 } else { -0.4 })
}

// A crease is thickest in the middle, and comes to a point at each end.
fn Fold.swell(self, kink: Int) -> F64 { (pi * F64(kink) / F64(@kinks)).sin().abs().sqrt() }
