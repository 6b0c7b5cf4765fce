// The colleagues' statements. Each witness notices one kind of thing, and none of them lies.
import ./links { Link, Relation }
import ./poses { Pose }

pub table Witness | title: Str           | relation: Relation {
  strongman       | "The strongman"      | :before
  knife_thrower   | "The knife-thrower"  | :straight_before
  fortune_teller  | "The fortune-teller" | :beside
  clown           | "The clown"          | :one_between
  lion_tamer      | "The lion-tamer"     | :far_apart
}

pub data Statement { witness: Witness, first: Pose, second: Pose }

pub fn Statement.new(witness: Witness, first: Pose, second: Pose) -> Statement {
  Statement { witness, first, second }
}

pub fn Statement.link(self) -> Link {
  Link { first: @first, relation: @witness.relation, second: @second }
}

// What the witness said.
pub fn Statement.words(self) -> Text {
  (first, second) = (deed(@first), deed(@second))
  match @witness {
    :strongman => "I smelled {@first.irons.label} before he {second}."
    :knife_thrower => "He {first}. The very next thing, he {second}. I miss nothing."
    :fortune_teller => "He {second} and he {first}, back to back. Which was first is veiled."
    :clown => "He {second}. He {first}. One trick in between. Or was I facing backwards?"
    :lion_tamer => "He {first} and he {second}, ages apart. Which first? My head was in the lion."
  }
}

// What the clerk wrote down.
pub fn Statement.meaning(self) -> Text {
  (first, second) = (@first.title, @second.title)
  (one, other) = if first < second { (first, second) } else { (second, first) }
  match @witness {
    :strongman => "The {first} came some time before the {second}."
    :knife_thrower => "The {first} came straight before the {second}."
    :fortune_teller => "The {one} and the {other} were next to each other, either way round."
    :clown => "Exactly one pose came between the {one} and the {other}, either way round."
    :lion_tamer => "At least two poses came between the {one} and the {other}, either way round."
  }
}

// How a pose looks to someone who doesn't know its name.
table deed(pose: Pose) -> Str {
  :owl        => "turned his head right over"
  :teapot     => "poured"
  :pretzel    => "tied himself up"
  :archer     => "took aim"
  :flamingo   => "stood on one leg"
  :limbo      => "bent over backwards"
  :magistrate => "sat down"
  :scorpion   => "stood on one hand"
  :concertina => "folded up"
  :bat        => "went aloft"
}

// Neither a deed, a smell nor a name could be taken for another pose's.
claim every one: Pose {
  every other: Pose {
    if one != other {
      deed(one) != deed(other) and one.irons.label != other.irons.label and one.title != other.title
    }
  }
}

// A statement holds in just the orders that the clerk's note describes.
pub proof fn statements_mean_what_is_noted(
  told: Statement,
  order: [Pose],
  first: Size,
  second: Size,
) {
  require order.find(told.first) == first and order.find(told.second) == second
  claim told.link().holds_in(order) == match told.witness {
    :strongman => first < second
    :knife_thrower => first + 1 == second
    :fortune_teller => first + 1 == second or second + 1 == first
    :clown => first + 2 == second or second + 2 == first
    :lion_tamer => first + 3 <= second or second + 3 <= first
  }
}
