import ./links { Relation }

const three: List<Pose> = [:owl, :teapot, :bat]

fn link(first: Pose, relation: Relation, second: Pose) -> Link { Link { first, relation, second } }

test "a chain of links gives its order" {
  links = [link(:owl, :before, :teapot), link(:bat, :before, :owl)]
  expect deduce(three, links) == [:bat, :owl, :teapot]
}

test "links that leave a choice give no order" {
  expect deduce(three, [link(:bat, :before, :teapot), link(:bat, :before, :owl)]) is none
  expect deduce(three, []) is none
}

test "a pose that no link mentions takes the place that's left" {
  links = [link(:teapot, :one_between, :owl), link(:teapot, :before, :owl)]
  expect deduce(three, links) == [:teapot, :bat, :owl]
}

test "the other poses go round one whose place is known" {
  links = [link(:owl, :at(1), :owl), link(:bat, :before, :teapot)]
  expect deduce(three, links) == [:bat, :owl, :teapot]
}
