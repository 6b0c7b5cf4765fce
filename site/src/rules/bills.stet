// The season's twelve bills, each of which teaches something, and the endless tour after them.
import ./case { Case }
import ./dealing { deal }
import ./poses { Pose }
import ./testimony { Statement }

// Every bill has a next one to link to.
pub type BillNumber = Int where 1 <= it < Int.max_value()

pub data Bill { town: Text, boast: Text, memo: Text, case: Case }

pub type Booking {
  pub readonly town: Text,
  boast: Text,
  memo: Text,
  truth: List<Pose>,
  has_waistcoat: Bool = false,
  statements: List<Statement> = [],
}

pub const season: List<Booking> = [
  Booking {
    town: "Pressbury",
    boast: "Three poses! One shirt! Not removed!",
    memo: "He did each of the poses below once. Click any part of his shirt to inspect it. "
      + "His right cuff will tell you everything: it was ironed, and then creased twice.",
    truth: [:flamingo, :teapot, :archer],
  },
  Booking {
    town: "Much Creasing",
    boast: "He does his own back!",
    memo: "Notice what is missing. If a pose always creases a panel, and that crease isn't there, "
      + "he must have ironed the panel afterwards.",
    truth: [:teapot, :concertina, :pretzel, :archer],
  },
  Booking {
    town: "Starchester",
    boast: "Equally astonishing from behind!",
    memo: "The Company reminds its assessors that a claimant has two sides. Turn him around.",
    truth: [:teapot, :magistrate, :flamingo, :concertina, :pretzel],
  },
  Booking {
    town: "Singe-on-Sea",
    boast: "With real smoke!",
    memo: "In some poses he lingers, and leaves a scorch. The iron cools by one shade with every "
      + "pose, so match a scorch to the chart and you have its place.",
    truth: [:concertina, :owl, :archer, :limbo, :flamingo],
  },
  Booking {
    town: "Cuffley Parva",
    boast: "As declined by the crowned heads of Europe!",
    memo: "Six poses. Place the scorches first, and fit the others around them.",
    truth: [:scorpion, :pretzel, :magistrate, :concertina, :limbo, :teapot],
  },
  Booking {
    town: "Upper Airing",
    boast: "Now at a height!",
    memo: "He has acquired a trapeze. It is draughty up there, so the Bat cools the iron by three "
      + "shades instead of one. A pale scorch may be earlier than it looks.",
    truth: [:teapot, :bat, :limbo, :owl, :flamingo],
  },
  Booking {
    town: "Mangle Bridge",
    boast: "Without a net! Without a board!",
    memo: "Before you trust a scorch, settle whether it came before the trapeze or after.",
    truth: [:flamingo, :bat, :magistrate, :owl, :limbo, :teapot, :archer],
  },
  Booking {
    town: "Button Magna",
    boast: "In evening dress!",
    memo: "He has since put on a waistcoat, and takes it off only for a performance. It hides "
      + "his front, paunch and back. What still shows is enough.",
    truth: [:concertina, :teapot, :pretzel, :scorpion, :magistrate, :flamingo],
    has_waistcoat: true,
  },
  Booking {
    town: "Little Hearsay",
    boast: "Smelled by independent witnesses!",
    memo: "This time the waistcoat hides something that you need. Fortunately a colleague has "
      + "come forward, and circus people never lie.",
    truth: [:scorpion, :pretzel, :flamingo, :owl, :magistrate, :bat],
    has_waistcoat: true,
    statements: [Statement(:strongman, :owl, :magistrate)],
  },
  Booking {
    town: "Pleatwood",
    boast: "Foreseen, and still not prevented!",
    memo: "Some witnesses know how close two poses were, but not which came first. "
      + "The cloth must settle that.",
    truth: [:magistrate, :scorpion, :pretzel, :limbo, :concertina, :bat],
    has_waistcoat: true,
    statements: [Statement(:fortune_teller, :concertina, :bat), Statement(:clown, :bat, :limbo)],
  },
  Booking {
    town: "Steaming Sodbury",
    boast: "Laundresses admitted at their own risk!",
    memo: "Seven poses and three witnesses. The Company has begun to ask about your expenses.",
    truth: [:owl, :teapot, :bat, :pretzel, :concertina, :limbo, :flamingo],
    has_waistcoat: true,
    statements: [
      Statement(:knife_thrower, :pretzel, :concertina),
      Statement(:fortune_teller, :flamingo, :limbo),
      Statement(:lion_tamer, :bat, :flamingo),
    ],
  },
  Booking {
    town: "The Palace",
    boast: "By royal command! Positively the last shirt!",
    memo: "Eight poses, before the Queen. She has asked for a copy of your report, and for the "
      + "windows to be opened.",
    truth: [:magistrate, :scorpion, :limbo, :archer, :pretzel, :concertina, :bat, :owl],
    has_waistcoat: true,
    statements: [
      Statement(:knife_thrower, :archer, :pretzel),
      Statement(:fortune_teller, :concertina, :pretzel),
      Statement(:clown, :owl, :concertina),
    ],
  },
]

const tour_prefixes: List<Text> = ["Nether", "Great", "Chipping", "Old", "Long"]
const tour_towns: List<Text> = ["Gusset", "Placket", "Damping", "Hemming", "Lint", "Seam", "Tumble"]

const tour_boasts: List<Text> = [
  "Another farewell performance!",
  "Back by clerical error!",
  "He has learned nothing!",
  "A fresh shirt nightly!",
]

pub fn bill(number: BillNumber) -> Bill {
  if season.get(number - 1) is some(booking) {
    case = Case.of(booking.truth, booking.has_waistcoat, booking.statements)
      else panic("a bill of the season isn't fair")
    return Bill { town: booking.town, boast: booking.boast, memo: booking.memo, case }
  }

  Bill {
    town: "{tour_prefixes[number % tour_prefixes.size]} {tour_towns[number % tour_towns.size]}",
    boast: tour_boasts[number % tour_boasts.size],
    memo: "He has gone on tour. The policy, it turns out, has no end date.",
    case: deal(number, 6 + number % 3, number % 2 == 0),
  }
}
