import test_tabs { css, open_tab }
import ./helpers { arrange, has_his_back_to_me, open_with_theory, perform, under_the_glass }
import ./reading { read_legend }
import ./windows { laptop, open_in_window }

with test_tabs

test "each bill of the season, and each kind on the tour, is solved from just what the page shows" {
  set_time_limit(120s)
  tab = open_tab("/?bill={each(1..=18)}")
  order = read_legend(tab).solve(tab)
  arrange(tab, order.map(title => title[..]))
  perform(tab)
  expect tab.is_visible("Claim settled") and tab.is_visible("Immaculate")
}

// The other tests of the dealing run as native code. JavaScript's own numbers can't hold these.
test "the page deals the published case for a very large number" {
  (number, order) = each(
    ("9007199254740993", "Magistrate Owl Archer Limbo Flamingo Scorpion"),
    ("9223372036854775806", "Concertina Archer Owl Magistrate Teapot Flamingo"),
  )

  tab = open_tab("/?bill={number}")
  expect read_legend(tab).solve(tab).join(" ") == order
}

test "the clerk shows a flaw, is paid once for it, and is quiet when it's mended" {
  tab = open_tab("/?bill=1")
  tab.click("Ask the clerk")
  tab.click("Ask the clerk")
  expect tab.has_text(css(".clerk"), "So the Flamingo came before the Archer.")
  expect under_the_glass(tab) == "left cuff"

  arrange(tab, ["Flamingo", "Teapot"])
  expect tab.count(css(".clerk")) == 0
  perform(tab)
  expect tab.texts(css(".tally")) == ["0 wrong theories and 1 word from the clerk."]
}

test "the clerk quotes a witness, and never looks under the waistcoat" {
  tab = open_with_theory(11, [:owl, :teapot, :bat, :concertina, :pretzel, :limbo, :flamingo])
  tab.click("Ask the clerk")
  expect tab.has_text(css(".clerk"), "The knife-thrower was quite clear.")
}

test "the clerk withdraws his approval when the theory is spoiled" {
  tab = open_with_theory(1, [:flamingo, :teapot, :archer])
  tab.click("Ask the clerk")
  expect tab.has_text(css(".clerk"), "I can find nothing against it.")
  arrange(tab, ["Archer"])
  expect tab.count(css(".clerk")) == 0
}

test "the clerk turns the man around, to show a crease that was ironed out of his tail" {
  set_time_limit(120s)
  tab = open_in_window(9, laptop)
  arrange(tab, ["Scorpion", "Pretzel", "Flamingo", "Owl", "Bat", "Magistrate"])
  expect not has_his_back_to_me(tab)
  tab.click("Ask the clerk")
  expect tab.texts(css(".clerk q")) == [
    "The Magistrate always creases the tail, but that crease has been ironed out. "
      + "So the Magistrate came before the Bat.",
  ]

  expect under_the_glass(tab) == "tail" and has_his_back_to_me(tab)
}

test "the desk is as it was left, after a performance" {
  set_time_limit(120s)
  tab = open_in_window(1, laptop)
  for label in ["Worksheet", "Place", "Show me a step"] { tab.click(label) }
  step = tab.texts(css(".lesson q"))[0]
  tab.click("Pins")
  tab.type("The earlier pose", "Teapot")
  tab.click("tail")
  perform(tab)
  tab.click("Think again")

  expect tab.texts(css(".leaves [aria-selected=true]")) == ["Pins"]
  expect (tab.value("The earlier pose"), tab.value("The later pose")) == ("teapot", "flamingo")
  expect under_the_glass(tab) == "tail" and has_his_back_to_me(tab)
  tab.click("Worksheet")
  expect tab.texts(css(".tools [aria-pressed=true]")) == ["Place"]
  expect step.contains("left cuff") and tab.texts(css(".lesson q")) == [step]
  expect tab.count(css(".worksheet .ring")) == 2
}
