test "in every pose he holds the iron, on the panel that the pose irons" {
  pose = Pose.all[each(0..10)]
  stance = contortion(pose, each(-1.0, 0.0, 1.0))
  holder = if pose == :scorpion {
    stance.left_leg.foot
  } else {
    stance.hand(stance.near_arm).origin
  }

  expect stance.iron.origin.distance_to(stance.panel(pose.irons).origin) < 17.0
  expect holder.distance_to(stance.iron.origin).is_near(22, 0.01)
  expect (stance.facing < 0.0) == (pose.irons is :yoke | :back | :tail)
}

test "a change of stance ends with each hand where the next stance has it" {
  (from, to) = (contortion(:limbo), contortion(:bat))
  arrived = from.toward(to, 1)
  expect arrived.hand(:left).origin.distance_to(to.hand(:left).origin) < 0.01
  expect arrived.hand(:right).origin.distance_to(to.hand(:right).origin) < 0.01
}
