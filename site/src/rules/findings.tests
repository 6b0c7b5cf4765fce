fn marks_on(panel: Panel, order: [Pose]) -> List<Mark> {
  examine(cloth_after(order, panel), panel, order).map(finding => finding.mark)
}

test "an ironed panel tells which creases came before the iron, and which after" {
  expect marks_on(:left_cuff, [:pretzel, :archer, :scorpion, :flamingo]) == [
    :wiped(:pretzel),
    :survived(:scorpion),
    :crossing(:scorpion, :flamingo),
    :survived(:flamingo),
  ]
}

test "a panel that was never ironed only tells by its crossings" {
  expect marks_on(:left_cuff, [:flamingo, :pretzel]) == [:crossing(:flamingo, :pretzel)]
  expect marks_on(:left_cuff, [:flamingo, :owl]) == []
}

test "with a trapeze on the bill, a scorch fits two places" {
  scorch = Finding { panel: :collar, mark: :scorch(3) }.link([:owl, :teapot, :archer, :limbo, :bat])
  expect scorch.holds_in([:teapot, :archer, :limbo, :owl, :bat])
  expect scorch.holds_in([:bat, :owl, :teapot, :archer, :limbo])
  expect not scorch.holds_in([:bat, :archer, :limbo, :owl, :teapot])
  expect not scorch.holds_in([:teapot, :owl, :bat, :archer, :limbo])
}
