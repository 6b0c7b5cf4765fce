import test_tabs { css, open_tab }
import ./reading { read_legend }

with test_tabs

test "the strongman is quoted, and the clerk says what he means" {
  tab = open_tab("/?bill=9")
  expect tab.texts(css(".testimony p")) == [
    "The strongman: I smelled collar before he sat down.",
    "The Owl came some time before the Magistrate.",
  ]
}

test "a statement that goes either way round names its poses alphabetically" {
  // The order ends Limbo, Concertina, Bat.
  tab = open_tab("/?bill=10")
  expect tab.texts(css(".meaning")) == [
    "The Bat and the Concertina were next to each other, either way round.",
    "Exactly one pose came between the Bat and the Limbo, either way round.",
  ]

  // The order ends Bat, Pretzel, Concertina, Limbo, Flamingo.
  tab.visit("/?bill=11")
  expect tab.texts(css(".meaning")) == [
    "The Pretzel came straight before the Concertina.",
    "The Flamingo and the Limbo were next to each other, either way round.",
    "At least two poses came between the Bat and the Flamingo, either way round.",
  ]
}

test "a law is shown once a bill needs it" {
  (bill, laws) = each((1, 2), (4, 3), (6, 4))
  expect open_tab("/?bill={bill}").count(css(".laws li")) == laws
}

test "notes are kept with their bill, through a performance and a reload" {
  tab = open_tab("/?bill=2")
  tab.type("Your notes", "Teapot first?")
  tab.click("Have him perform it")
  tab.reload()
  expect tab.value("Your notes") == "Teapot first?"
  tab.visit("/?bill=3")
  expect tab.value("Your notes") == ""
}

test "the knife-thrower tells it in the order in which it happened" {
  tab = open_tab("/?bill=12")
  expect tab.texts(css(".testimony p"))[..2] == [
    "The knife-thrower: He took aim. The very next thing, he tied himself up. I miss nothing.",
    "The Archer came straight before the Pretzel.",
  ]
}

test "the laws say what the cloth does, and their pictures show it" {
  tab = open_tab("/?bill=7")
  expect tab.texts(css(".laws li")) == [
    "A newer crease cuts across an older one.",
    "Ironing wipes a panel clean.",
    "Each pose cools the iron by one shade.",
    "The Bat, on the trapeze, cools it by three.",
  ]

  legend = read_legend(tab)
  var pictures = List<Text>()
  for law in 1..=4 {
    samples = ["first", "last"].map(side => {
      seen = legend.read_marks(tab, ".laws li:nth-child({law}) svg > g:{side}-of-type", "")
      if seen.shade is some(shade) { "shade {shade}" } else { "[{seen.creases.join(" ")}]" }
    })

    pictures.push(samples.join(" to "))
  }

  expect pictures == [
    "[Teapot] to [Teapot Magistrate]",
    "[Teapot Magistrate] to []",
    "shade 4 to shade 5",
    "shade 4 to shade 7",
  ]
}
