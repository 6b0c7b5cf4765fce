// A performance, as a function of the time in milliseconds. He gets into each pose and irons for a
// moment, and at the end he stands up again.
import math { tau }
import ../rules/poses { Pose }
import ./contortions { contortion }
import ./stance { Stance }

const moving_time = 650.0
const ironing_time = 950.0
const pose_time = moving_time + ironing_time

// He's on the pose at `place` in the order, and `done` of the poses have left their marks.
pub data Scene { stance: Stance, place: Int, done: Int }

pub fn running_time(order: [Pose]) -> F64 { F64(order.size) * pose_time + moving_time }

// With `holds_still` he goes from one pose to the next in a single frame.
pub fn scene_at(order: [Pose], time: F64, holds_still: Bool = false) -> Scene {
  place = (time / pose_time).floor().to_int_clamped(0, order.size)
  since = time - F64(place) * pose_time
  ironed = (since - moving_time) / ironing_time
  stance = if holds_still {
    stance_at(order, place)
  } else if since < moving_time {
    stance_at(order, place - 1).toward(stance_at(order, place), eased(since / moving_time))
  } else {
    stance_at(order, place, stroke: (2.0 * tau * ironed).sin())
  }

  Scene { stance, place, done: if ironed > 0.25 { min(place + 1, order.size) } else { place } }
}

fn stance_at(order: [Pose], place: Int, stroke: F64 = 0.0) -> Stance {
  if 0 <= place < order.size { contortion(order[place], stroke) } else { Stance {} }
}

fn eased(part: F64) -> F64 { part * part * (3.0 - 2.0 * part) }

test "a pose leaves its marks while he holds it, and he ends on his feet" {
  order: List<Pose> = [:bat, :owl]
  expect scene_at(order, 0).done == 0
  expect scene_at(order, 700) is Scene { place: 0, done: 0, .. }
  expect scene_at(order, 1500) is Scene { place: 0, done: 1, .. }
  expect scene_at(order, 1700) is Scene { place: 1, done: 1, .. }
  expect scene_at(order, running_time(order)) == Scene { stance: Stance {}, place: 2, done: 2 }
}

test "for someone who asks for less motion, he only holds each pose" {
  time = each(0.0, 300.0, 1000.0)
  expect scene_at([:bat, :owl], time, holds_still: true).stance == contortion(:bat)
}
