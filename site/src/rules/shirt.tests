import random

test "reaching the left cuff rumples the right shoulder, and doing the back the front" {
  expect Shirt([:archer]).cloth(:right_shoulder).creases == [:archer]
  expect Shirt([:concertina]).cloth(:front).creases == [:concertina]
  expect Panel.left_cuff.ironed_by() == :archer and Panel.back.ironed_by() == :concertina
}

test "ironing wipes the creases that are there, but not those that come later" {
  expect Shirt([:teapot, :limbo]).cloth(:front).creases == []
  expect Shirt([:teapot, :limbo, :concertina]).cloth(:front).creases == [:concertina]
}

test "the trapeze's draught only pales the scorches that follow it" {
  shirt = Shirt([:teapot, :owl, :bat, :limbo])
  expect shirt.cloth(:collar).scorch == 1
  expect shirt.cloth(:front).scorch == 5
  expect shirt.cloth(:left_shoulder).scorch is none
}

test "the shirt is the one that acting out each pose in turn would leave" (seed: u32) {
  var rng = random.new(seed)
  order = rng.sample(Pose.all, 10)
  var panels = List.filled(10, Cloth {}), shade = 0
  for place, pose in order {
    panels[Int(pose.irons)] = Cloth { scorch: if pose.scorches { shade } else { none } }
    for panel in pose.rumpled_panels() { panels[Int(panel)].creases.push(pose) }
    shade += if pose == :bat { 3 } else { 1 }
    expect Shirt(order[..place + 1]).panels == panels
  }
}
