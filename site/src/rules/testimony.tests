// The places where the Owl may be, of seven, if the witness is right and the Bat is fourth.
fn places_left(witness: Witness) -> List<Int> {
  places: List<Int> = [1, 2, 3, 5, 6, 7]
  places.filter(place => {
    var order: List<Pose> = [:teapot, :pretzel, :archer, :bat, :flamingo, :limbo, :scorpion]
    order[place - 1] = :owl
    Statement(witness, :owl, :bat).link().holds_in(order)
  })
}

// What the witness says of the Owl and the Bat, what the clerk writes down, and what that allows.
fn sworn_by(witness: Witness) -> (Text, Text, List<Int>) {
  match witness {
    :strongman => (
      "I smelled collar before he went aloft.",
      "The Owl came some time before the Bat.",
      [1, 2, 3],
    )
    :knife_thrower => (
      "He turned his head right over. The very next thing, he went aloft. I miss nothing.",
      "The Owl came straight before the Bat.",
      [3],
    )
    :fortune_teller => (
      "He went aloft and he turned his head right over, back to back. Which was first is veiled.",
      "The Bat and the Owl were next to each other, either way round.",
      [3, 5],
    )
    :clown => (
      "He went aloft. He turned his head right over. One trick in between. Or was I facing backwards?",
      "Exactly one pose came between the Bat and the Owl, either way round.",
      [2, 6],
    )
    :lion_tamer => (
      "He turned his head right over and he went aloft, ages apart. Which first? My head was in the lion.",
      "At least two poses came between the Bat and the Owl, either way round.",
      [1, 7],
    )
  }
}

test "each witness's words, and the clerk's note of them, say what the rules take them to" {
  witness = each(Witness.all)
  statement = Statement(witness, :owl, :bat)
  expect (statement.words(), statement.meaning(), places_left(witness)) == sworn_by(witness)
}

test deed {
  :owl        => "turned his head right over"
  :teapot     => "poured"
  :pretzel    => "tied himself up"
  :archer     => "took aim"
  :flamingo   => "stood on one leg"
  :limbo      => "bent over backwards"
  :magistrate => "sat down"
  :scorpion   => "stood on one hand"
  :concertina => "folded up"
  :bat        => "went aloft"
}
