// Whatever a mark or a witness says comes down to a link between the places of two poses.
import ./poses { Pose }
import ./shirt { draught }

pub type Relation =
  | before
  | straight_before
  | beside
  | one_between
  | far_apart
  // The first pose has this place, wherever the second is.
  | at(place: Int)
  // The first pose left a scorch of this shade, and the second is the trapeze.
  | scorched(shade: Int)

pub data Link { first: Pose, relation: Relation, second: Pose }

pub fn Relation.allows(self, first: Size, second: Size) -> Bool {
  gap = Int(second) - Int(first)
  match self {
    :before => gap > 0
    :straight_before => gap == 1
    :beside => gap.abs() == 1
    :one_between => gap.abs() == 2
    :far_apart => gap.abs() > 2
    :at(place) => first == place
    :scorched(shade) => shade == if gap < 0 { first + draught } else { first }
  }
}

pub fn Link.holds_in(self, order: [Pose]) -> Bool {
  first = order.find(@first) else return false
  second = order.find(@second) else return false
  @relation.allows(first, second)
}

// Whether `order` has each of the poses just once, and nothing else.
pub fn is_order_of(order: [Pose], poses: [Pose]) -> Bool {
  spec has_the_same = every pose: Pose { order.has(pose) == poses.has(pose) }
  claim result == (order.size == poses.size and order.all_distinct(pose => pose) and has_the_same)

  order.size == poses.size
    and every place in 0..order.size { order.find(order[place]) == place }
    and order.all(pose => poses.has(pose))
    and poses.all(pose => order.has(pose))
}
