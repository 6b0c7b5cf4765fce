import ./bills { bill }
import ./testimony { Statement }

fn labels(spread: Spread) -> Text { spread.pieces.map(piece => piece.panel.label).join(", ") }

test "the busiest panels come first, and ties keep the order of the tabs" {
  spread = spread_out(bill(4).case)
  expect (spread.creases, spread.scorches) == (13, 2)
  expect labels(spread)
    == "left shoulder, right shoulder, paunch, yoke, back, tail, collar, left cuff, front, right cuff"
}

// The Magistrate's crease is on the back only if he sat down last.
test "two shirts that differ only under the waistcoat are laid out alike" {
  sat_last = Case.of([:concertina, :magistrate], true, [
    Statement(:strongman, :concertina, :magistrate),
  ]) else panic("the strongman settles it")
  sat_first = Case.of([:magistrate, :concertina], true, [
    Statement(:strongman, :magistrate, :concertina),
  ]) else panic("the strongman settles it")

  expect sat_last.evidence() != sat_first.evidence()
  expect spread_out(sat_last) == spread_out(sat_first)
  expect (spread_out(sat_last).creases, spread_out(sat_last).scorches) == (2, 0)
  expect labels(spread_out(sat_last))
    == "left shoulder, tail, collar, right shoulder, left cuff, right cuff, front, paunch, yoke, back"
}
