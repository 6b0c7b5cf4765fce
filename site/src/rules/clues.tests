import random
import ./findings { Mark }
import ./shirt { cloth_after }

const five: List<Pose> = [:bat, :flamingo, :limbo, :owl, :teapot]

fn on_the_collar(mark: Mark) -> Text { explain(Finding { panel: :collar, mark }, five) }

test "each explanation ends with the poses the right way round" {
  expect on_the_collar(:crossing(:bat, :teapot))
    == "On the collar, the Teapot's crease cuts across the Bat's. So the Bat came before the Teapot."
  expect on_the_collar(:survived(:bat)).ends_with("So the Owl came before the Bat.")
  expect on_the_collar(:wiped(:bat)).ends_with("So the Bat came before the Owl.")
}

test "a scorch is only given the places that leave room for the trapeze" {
  expect places_for(1, [:owl, :teapot]) == "pose 2"
  expect places_for(2, five) == "pose 3, before the Bat"
  expect places_for(3, five) == "pose 4, before the Bat, or else pose 2, after the Bat"
  expect places_for(4, five) == "pose 3, after the Bat"
}

test "each explanation starts from what's on the cloth" {
  expect on_the_collar(:survived(:bat))
    .starts_with("The Owl irons the collar, and yet the Bat's crease is still there. So")
  expect on_the_collar(:wiped(:bat))
    .starts_with("The Bat always creases the collar, but that crease has been ironed out. So")
  expect on_the_collar(:scorch(1))
    == "The scorch on the collar is shade 2. So the Owl was pose 2, before the Bat."
}

test "one of the places that the clerk gives a scorch is its real one" (seed: u32) {
  var rng = random.new(seed)
  order = rng.sample(Pose.all, each(3..=8))
  for place, pose in order {
    shade = cloth_after(order, pose.irons).scorch else continue
    var real = "pose {place + 1}"
    if order[..place].has(:bat) { real.add(", after the Bat") }
    if order[place..].has(:bat) { real.add(", before the Bat") }
    expect places_for(shade, order).split_text(", or else ").any(choice => choice == real)
  }
}
