// Solves a case as a person would with a pencil: by a grid of poses and places, in which squares
// are struck out one at a time, each for a plain reason. It never guesses, or tries an order.
import ./links { Link, is_order_of }
import ./poses { Pose }

// A pose and a place, where the first place is 0.
pub type Square = (Pose, Int)

// The worksheet saves one of these.
pub data Grid { struck: Set<Square> = Set() }

// The order that the links lead to, or none if reasoning stops short of one.
pub fn deduce(poses: [Pose], links: [Link]) -> List<Pose>? {
  claim if result is some(found) {
    every order: List<Pose> {
      if fits(order, poses, links) { order == found }
    }
  }

  strike_all(poses, links).only_order(poses)
}

// Returns none while some place has a choice of poses.
pub fn Grid.only_order(self, poses: [Pose]) -> List<Pose>? {
  var found = List<Pose>()
  for place in 0..poses.size {
    found.push(try poses.first_where(pose => @is_only_pose(pose, place, poses)))
  }

  found
}

pub fn fits(order: [Pose], poses: [Pose], links: [Link]) -> Bool {
  is_order_of(order, poses) and links.all(link => link.holds_in(order))
}

fn strike_all(poses: [Pose], links: [Link]) -> Grid {
  claim every order: List<Pose> {
    if fits(order, poses, links) { result.spares(order) }
  }

  var grid = Grid {}
  while grid.next_to_strike(poses, links) is some(square) {
    decreases grid.open_among(squares(poses))

    grid.struck.add(square)
  }

  grid
}

fn Grid.next_to_strike(self, poses: [Pose], links: [Link]) -> Square? {
  claim if result is some((pose, place)) {
    poses.has(pose) and 0 <= place < poses.size and @is_open(pose, place)
  }

  for pose in poses {
    for place in 0..poses.size {
      if @is_open(pose, place) and @rules_out(pose, place, poses, links) { return (pose, place) }
    }
  }

  none
}

// A pose can't go in a place if another pose needs that place, if another place needs that pose,
// or if a pose that it's linked to would be left with nowhere to go.
fn Grid.rules_out(self, pose: Pose, place: Size, poses: [Pose], links: [Link]) -> Bool {
  claim every order: List<Pose> {
    if result and fits(order, poses, links) and @spares(order) { order.get(place) != pose }
  }

  poses.any(other => other != pose and @is_only_place(other, place, poses.size))
    or (any other in 0..poses.size { other != place and @is_only_pose(pose, other, poses) })
    or links.any(link => @strands(link, pose, place, poses.size))
}

fn Grid.strands(self, link: Link, pose: Pose, place: Size, places: Size) -> Bool {
  if link.first == pose {
    not any other in 0..places {
      link.relation.allows(place, other) and @is_open(link.second, other)
    }
  } else if link.second == pose {
    not any other in 0..places {
      link.relation.allows(other, place) and @is_open(link.first, other)
    }
  } else {
    false
  }
}

pub fn Grid.is_only_place(self, pose: Pose, place: Int, places: Size) -> Bool {
  every other in 0..places { other == place or not @is_open(pose, other) }
}

pub fn Grid.is_only_pose(self, pose: Pose, place: Int, poses: [Pose]) -> Bool {
  poses.all(other => other == pose or not @is_open(other, place))
}

pub fn Grid.is_open(self, pose: Pose, place: Int) -> Bool { not @struck.has((pose, place)) }

spec fn Grid.spares(self, order: [Pose]) -> Bool {
  every place in 0..order.size { @is_open(order[place], place) }
}

// Row by row.
pub fn squares(poses: [Pose]) -> List<Square> {
  claim every square: Square {
    result.has(square) == (poses.has(square.0) and 0 <= square.1 < poses.size)
  }

  poses.flat_map(pose => row(pose, poses.size))
}

fn row(pose: Pose, places: Size) -> List<Square> {
  claim every place in 0..places { result.has((pose, place)) }

  List.filled_by(places, place => (pose, Int(place)))
}

// The striking ends, because the grid runs out of open squares.
spec fn Grid.open_among(self, among: [Square]) -> Int {
  among.count(square => not @struck.has(square))
}
