// The cut of each panel, around its own middle.
import ../rules/poses { Panel }
import ./folds { Patch }
import ./geometry { Frame, Point, polygon }

// The part of a panel that takes marks.
pub table patch_of(panel: Panel) -> Patch {
  :collar                           => Patch(74, 34)
  :left_shoulder or :right_shoulder => Patch(72, 46)
  :left_cuff or :right_cuff         => Patch(76, 42)
  :front                            => Patch(112, 96)
  :yoke                             => Patch(100, 44)
  :back                             => Patch(114, 56)
  :paunch or :tail                  => Patch(118, 64)
}

fn corners(panel: Panel) -> List<(F64, F64)> {
  match panel {
    :collar => [(-44, -21), (0, -16), (44, -21), (36, 19), (-36, 19)]
    :left_shoulder | :right_shoulder => [(-34, -26), (42, -22), (42, 22), (-34, 26), (-43, 0)]
    :left_cuff | :right_cuff => [
      (-34, -22), (22, -20), (39, -25), (39, 25), (22, 20), (-34, 22), (-41, 0),
    ]
    :front => [(-36, -52), (36, -52), (68, -44), (58, 54), (-58, 54), (-68, -44)]
    :yoke => [(-36, -23), (36, -23), (68, -15), (64, 23), (-64, 23), (-68, -15)]
    :back => [(-64, -32), (64, -32), (58, 31), (-58, 31)]
    :paunch => [(-58, -33), (58, -33), (66, 0), (58, 30), (0, 38), (-58, 30), (-66, 0)]
    :tail => [(-58, -33), (58, -33), (62, 22), (30, 42), (-30, 42), (-62, 22)]
  }
}

// The more creases a panel has, the more ragged its edge is.
pub fn outline(panel: Panel, creases: Size) -> Text {
  points = corners(panel).map(((x, y)) => Point(x, y))
  if creases == 0 { return polygon(points) }

  var ragged = List<Point>()
  for index, from in points {
    to = points[(index + 1) % points.size]
    nicks = (from.distance_to(to) / 13.0).to_int_clamped(1, 20)
    for nick in 0..nicks {
      edge = Frame { origin: from.toward(to, F64(nick) / F64(nicks)), angle: from.angle_to(to) }
      wobble = (F64(ragged.size) * 2.5).sin() - 0.4
      ragged.push(edge.point(0, wobble * (1.6 + F64(creases))))
    }
  }

  polygon(ragged)
}
