// Solves a case as a person would with a pencil: by a grid of poses and places, in which squares
// are struck out one at a time, each for a plain reason. It never guesses, or tries an order.
import ./links { Link, is_order_of }
import ./poses { Pose }

// A pose and a place, where the first place is 0.
pub type Square = (Pose, Int)

// The worksheet saves one of these.
pub data Grid { struck: Set<Square> = Set() }

// The order that the links lead to, or none if reasoning stops short of one.
pub fn deduce(poses: [Pose], links: [Link]) -> List<Pose>? {
  claim if result is some(found) {
    every order: List<Pose> {
      if fits(order, poses, links) { order == found }
    }
  }

  // So nobody who reasons in this way can get stuck short of it, whatever they struck first.
  claim if result is some(found) {
    every stuck: Grid {
      if stuck.is_stuck(poses, links) { stuck.leaves_only(found, poses) }
    }
  }

  strike_all(poses, links).only_order(poses)
}

// Returns none while some place has a choice of poses.
pub fn Grid.only_order(self, poses: [Pose]) -> List<Pose>? {
  claim if result is some(found) {
    found.size == poses.size and found.all(pose => poses.has(pose)) and @leaves_only(found, poses)
  }

  claim if result is none {
    any place in 0..poses.size { poses.all(pose => not @is_only_pose(pose, place, poses)) }
  }

  var found = List<Pose>()
  for place in 0..poses.size {
    found.push(try poses.first_where(pose => @is_only_pose(pose, place, poses)))
  }

  found
}

pub fn fits(order: [Pose], poses: [Pose], links: [Link]) -> Bool {
  is_order_of(order, poses) and links.all(link => link.holds_in(order))
}

fn strike_all(poses: [Pose], links: [Link]) -> Grid {
  claim every order: List<Pose> {
    if fits(order, poses, links) { result.spares(order) }
  }

  claim every stuck: Grid {
    if stuck.is_stuck(poses, links) { result.is_within(stuck) }
  }

  var grid = Grid {}
  while grid.next_to_strike(poses, links) is some(square) {
    invariant every stuck: Grid {
      if stuck.is_stuck(poses, links) { grid.is_within(stuck) }
    }

    decreases grid.open_among(every_square(poses))

    proof no_fitting_order_is_ruled_out(grid, square.0, square.1, poses, links)
    proof squares_are_all_there(poses, square.0, square.1)
    prove every stuck: Grid {
      if stuck.is_stuck(poses, links) { stuck.struck.has(square) }
    } by {
      striking_more_rules_out_more(grid, stuck, square.0, square.1, poses, links)
    }

    grid.struck.add(square)
  }

  grid
}

fn Grid.next_to_strike(self, poses: [Pose], links: [Link]) -> Square? {
  claim if result is some((pose, place)) {
    poses.has(pose)
      and 0 <= place < poses.size
      and @is_open(pose, place)
      and @rules_out(pose, place, poses, links)
  }

  for pose in poses {
    for place in 0..poses.size {
      if @is_open(pose, place) and @rules_out(pose, place, poses, links) { return (pose, place) }
    }
  }

  none
}

// A pose can't go in a place if another pose needs that place, if another place needs that pose,
// or if a pose that it's linked to would be left with nowhere to go.
pub fn Grid.rules_out(self, pose: Pose, place: Size, poses: [Pose], links: [Link]) -> Bool {
  poses.any(other => other != pose and @is_only_place(other, place, poses.size))
    or (any other in 0..poses.size { other != place and @is_only_pose(pose, other, poses) })
    or links.any(link => @strands(link, pose, place, poses.size))
}

proof fn no_fitting_order_is_ruled_out(
  grid: Grid,
  pose: Pose,
  place: Size,
  poses: [Pose],
  links: [Link],
) {
  require grid.rules_out(pose, place, poses, links)
  claim every order: List<Pose> {
    if fits(order, poses, links) and grid.spares(order) { order.get(place) != pose }
  }
}

pub fn Grid.strands(self, link: Link, pose: Pose, place: Size, places: Size) -> Bool {
  if link.first == pose {
    not any other in 0..places {
      link.relation.allows(place, other) and @is_open(link.second, other)
    }
  } else if link.second == pose {
    not any other in 0..places {
      link.relation.allows(other, place) and @is_open(link.first, other)
    }
  } else {
    false
  }
}

pub fn Grid.is_only_place(self, pose: Pose, place: Int, places: Size) -> Bool {
  every other in 0..places { other == place or not @is_open(pose, other) }
}

pub fn Grid.is_only_pose(self, pose: Pose, place: Int, poses: [Pose]) -> Bool {
  poses.all(other => other == pose or not @is_open(other, place))
}

pub fn Grid.is_open(self, pose: Pose, place: Int) -> Bool { not @struck.has((pose, place)) }

pub spec fn Grid.spares(self, order: [Pose]) -> Bool {
  every place in 0..order.size { @is_open(order[place], place) }
}

pub spec fn Grid.leaves_only(self, order: [Pose], poses: [Pose]) -> Bool {
  every place in 0..order.size { @is_only_pose(order[place], place, poses) }
}

pub spec fn Grid.is_stuck(self, poses: [Pose], links: [Link]) -> Bool {
  every pose in poses {
    every place in 0..poses.size {
      not (@is_open(pose, place) and @rules_out(pose, place, poses, links))
    }
  }
}

spec fn Grid.is_within(self, other: Grid) -> Bool {
  every pose: Pose {
    every place: Int { @is_open(pose, place) or not other.is_open(pose, place) }
  }
}

proof fn striking_more_rules_out_more(
  few: Grid,
  more: Grid,
  pose: Pose,
  place: Size,
  poses: [Pose],
  links: [Link],
) {
  claim if few.is_within(more) and few.rules_out(pose, place, poses, links) {
    more.rules_out(pose, place, poses, links)
  }
}

// Row by row.
pub fn squares(poses: [Pose]) -> List<Square> {
  claim every square: Square {
    result.has(square) == (poses.has(square.0) and 0 <= square.1 < poses.size)
  }

  poses.flat_map(pose => row(pose, poses.size))
}

fn row(pose: Pose, places: Size) -> List<Square> {
  claim every place in 0..places { result.has((pose, place)) }

  List.filled_by(places, place => (pose, Int(place)))
}

// The rest shows that the striking ends, because the grid runs out of open squares. Unlike
// `squares`, this list has no limit to its size.
pub spec fn every_square(poses: [Pose]) -> [Square] {
  poses.flat_map(pose => whole_row(pose, poses.size))
}

spec fn whole_row(pose: Pose, places: Size) -> [Square] {
  range_list(0, places).map(place => (pose, place))
}

pub proof fn squares_are_all_there(poses: [Pose], pose: Pose, place: Int) {
  require poses.has(pose) and 0 <= place < poses.size
  claim every_square(poses).has((pose, place))

  prove whole_row(pose, poses.size)[place] == (pose, place)
}

spec fn Grid.open_among(self, among: [Square]) -> Int {
  among.count(square => not @struck.has(square))
}
