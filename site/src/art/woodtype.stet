// Circus wood type, cut by hand. There are just enough letters for his name.

const spacing = 7.0

// A letter's width and outline. Each is 100 high.
table glyph(letter: Char) -> (F64, Str) {
  'A'  => (62, "M19 0H43L55 76H62V100H34V76H41L39 66H22L20 76H27V100H0V76H8Z M24 56H37L31 22Z")
  'E'  => (50, "M0 0H50V36H42Q41 24 33 24H22V46H29L32 39H36V61H32L29 54H22V76H33Q41 76 42 64H50V100H0V76H8V24H0Z")
  'F'  => (50, "M0 0H50V36H42Q41 24 33 24H22V46H29L32 39H36V61H32L29 54H22V76H33V100H0V76H8V24H0Z")
  'G'  => (56, "M25 0Q36 0 42 6L45 0H52V38H43Q40 24 27 24Q14 24 14 34V66Q14 76 26 76Q38 76 38 66H28V50H56V66H52V100H45L42 93Q36 100 25 100Q0 100 0 72V28Q0 0 25 0Z")
  'H'  => (62, "M0 0H28V24H22V45H40V24H34V0H62V24H54V76H62V100H34V76H40V55H22V76H28V100H0V76H8V24H0Z")
  'I'  => (30, "M0 0H30V24H22V76H30V100H0V76H8V24H0Z")
  'L'  => (48, "M0 0H32V24H22V76H32Q39 76 40 60H48V100H0V76H8V24H0Z")
  'M'  => (78, "M0 0H29L39 48L49 0H78V24H70V76H78V100H49V76H57V30L43 88H35L20 30V76H28V100H0V76H8V24H0Z")
  'N'  => (62, "M0 0H24L43 52V24H35V0H62V24H54V100H42L19 42V76H27V100H0V76H8V24H0Z")
  'O'  => (52, "M26 0Q52 0 52 28V72Q52 100 26 100Q0 100 0 72V28Q0 0 26 0Z M26 24Q14 24 14 34V66Q14 76 26 76Q38 76 38 66V34Q38 24 26 24Z")
  'R'  => (60, "M0 0H34Q55 0 55 26Q55 46 43 50Q54 54 54 68V76H60V100H48Q39 100 39 84V66Q39 55 30 55H22V76H29V100H0V76H8V24H0Z M22 24V46H31Q40 46 40 35Q40 24 31 24Z")
  'S'  => (50, "M22 0Q33 0 38 6L41 0H48V36H40Q37 24 24 24Q14 24 14 31Q14 37 28 42Q50 50 50 72Q50 100 28 100Q17 100 11 94L8 100H1V63H9Q12 76 26 76Q36 76 36 69Q36 62 22 57Q0 49 0 28Q0 0 22 0Z")
  'T'  => (52, "M0 0H52V40H45Q44 24 37 24H33V76H42V100H10V76H19V24H15Q8 24 7 40H0Z")
  '-'  => (22, "M0 42H22V60H0Z")
  else => (22, "")
}

// The words are centered on x = 0, and hang from y = 0. They arch over a circle of this radius.
pub view WoodType(words: Str, radius: F64? = none) {
  <g class="wood-type">
    for index, (left, width, outline) in set_line(words) key index {
      <g transform="{placement(left + width / 2.0, radius)} translate({-width / 2.0} 0)">
        <path class="drop-shade" transform="translate(5 6)" d={outline}/>
        <path class="letter" d={outline}/>
      </g>
    }
  </g>
}

// Each letter's left edge, width and outline.
fn set_line(words: Str) -> List<(F64, F64, Text)> {
  var letters = List<(F64, F64, Text)>(), left = 0.0
  for letter in words.chars {
    (width, outline) = glyph(letter)
    letters.push((left, width, outline))
    left += width + spacing
  }

  for edit letter in letters { letter.0 -= (left - spacing) / 2.0 }
  letters
}

fn placement(middle: F64, radius: F64?) -> Text {
  arch = radius else return "translate({middle} 0)"
  "rotate({(middle / (arch - 100.0)).to_degrees()} 0 {arch})"
}
