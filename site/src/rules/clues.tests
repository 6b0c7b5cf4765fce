import ./findings { Mark }

const five: List<Pose> = [:bat, :flamingo, :limbo, :owl, :teapot]

fn on_the_collar(mark: Mark) -> Text { explain(Finding { panel: :collar, mark }, five) }

test "each explanation ends with the poses the right way round" {
  expect on_the_collar(:crossing(:bat, :teapot))
    == "On the collar, the Teapot's crease cuts across the Bat's. So the Bat came before the Teapot."
  expect on_the_collar(:survived(:bat)).ends_with("So the Owl came before the Bat.")
  expect on_the_collar(:wiped(:bat)).ends_with("So the Bat came before the Owl.")
}

test "a scorch is only given the places that leave room for the trapeze" {
  expect places_for(1, [:owl, :teapot]) == "pose 2"
  expect places_for(2, five) == "pose 3, before the Bat"
  expect places_for(3, five) == "pose 4, before the Bat, or else pose 2, after the Bat"
  expect places_for(4, five) == "pose 3, after the Bat"
}
