fn places_allowed(relation: Relation) -> List<Size> {
  places: List<Size> = [0, 1, 2, 3, 4, 5, 6]
  places.filter(first => relation.allows(first, 3))
}

test "each relation allows the places that its name says, when the second pose is fourth" {
  expect places_allowed(:before) == [0, 1, 2]
  expect places_allowed(:straight_before) == [2]
  expect places_allowed(:beside) == [2, 4]
  expect places_allowed(:one_between) == [1, 5]
  expect places_allowed(:far_apart) == [0, 6]
}

test "an order has each pose just once" {
  expect is_order_of([:bat, :owl], [:owl, :bat])
  expect not is_order_of([:owl, :owl], [:owl, :bat])
  expect not is_order_of([:owl], [:owl, :bat])
}
