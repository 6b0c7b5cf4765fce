import test_tabs { css, open_tab, wait }
import ./screens/helpers { card_titles, open_with_theory, perform, settle, under_the_glass }
import ./screens/windows { laptop, open_in_window }

with test_tabs

test "the poster leads to the first bill, and Back leads to the poster" {
  tab = open_tab(each("/", "/?bill=0", "/?bill=-3", "/?bill=shirt", "/?bill=9223372036854775807"))
  tab.click("Examine the claimant")
  expect tab.is_visible("Bill 1: Pressbury")
  tab.back()
  expect tab.is_visible("Examine the claimant")
}

test "bill 1 is settled with gold, just as README.md shows" {
  set_time_limit(120s)
  tab = open_in_window(1, laptop)
  expect under_the_glass(tab) == "right cuff"
  expect tab.attribute(css(".glass .swatch"), "aria-label") == "Archer across Teapot."
  expect tab.texts(css(".glass dd:first-of-type")) == ["Flamingo"]
  tab.drag(css(".cards h3", text: "Archer"), css(".cards h3", text: "Teapot"))
  expect card_titles(tab) == ["Flamingo", "Teapot", "Archer"]
  perform(tab)
  expect tab.is_visible("Claim settled") and tab.is_visible(css(".seal-gold"))
}

test "the man on the poster gets through his whole act" {
  tab = open_tab("/")
  tab.set_frame_rate(5)
  wait(6s)
  expect not tab.is_visible("Good evening.")
  wait(16s)
  expect tab.is_visible("Good evening.")
}

test "a settled bill has its seal in the programme, and the poster offers the next" {
  tab = open_with_theory(1, [:flamingo, :teapot, :archer])
  perform(tab)
  tab.click("The Great Self-Ironing Man")
  expect tab.texts(css(".programme a:has(.seal-gold) .town")) == ["Pressbury"]
  expect tab.count(css(".rosette")) == 1
  tab.click("Go on to bill 2")
  expect tab.is_visible("Bill 2: Much Creasing")
}

// The answers are those that rules/golden/bills.txt records.
test "bill 12 ends the season, and the tour's ticket is for its first bill that's unsettled" {
  set_time_limit(120s)
  ending = "That ends the season. He has announced a tour."
  tab = open_in_window(12, laptop)
  _ = settle(tab, ["Magistrate", "Scorpion", "Limbo", "Archer", "Pretzel", "Concertina", "Bat"])
  expect tab.is_visible(ending)
  tab.click("On to the next bill")
  expect tab.is_visible("Bill 13: Old Tumble")
  _ = settle(tab, ["Pretzel", "Magistrate", "Concertina", "Owl", "Limbo", "Flamingo"])
  expect not tab.is_visible(ending)
  tab.visit("/?bill=15")
  _ = settle(tab, ["Magistrate", "Flamingo", "Teapot", "Archer", "Scorpion"])
  tab.click("Programme")
  expect tab.texts(css(".tour .stub")) == ["14"] and tab.count(css(".programme .rosette")) == 1
}

test "choosing another bill in the middle of a performance leaves that behind" {
  tab = open_tab("/?bill=1")
  tab.click("Have him perform it")
  tab.click("Programme")
  tab.click(css(".tour a"))
  wait(10s)
  expect tab.is_visible("Bill 13: Old Tumble") and card_titles(tab).size == 7
  expect tab.is_visible("Have him perform it") and tab.count(css("dialog")) == 0
}

test "the poster, the largest bill and its verdict all fit across a phone" {
  tab = open_tab("/")
  tab.resize(360, 740)
  expect not tab.overflows_horizontally(css("html"))
  tab.visit("/?bill=12")
  expect not tab.overflows_horizontally(css("html, .theory"))
  perform(tab)
  expect not tab.overflows_horizontally(css("html"))
}

test "two tabs on different bills keep each other's work" {
  first = open_with_theory(1, [:flamingo, :teapot, :archer])
  second = open_tab("/?bill=2")
  first.click("Have him perform it")
  second.type("Your notes", "Archer last")
  first.click("Skip to the end")
  first.click("On to the next bill")
  expect first.value("Your notes") == "Archer last"
  second.click("Programme")
  expect second.texts(css(".programme a:has(.seal-gold) .town")) == ["Pressbury"]
}

test "another tab can't change the theory that he's performing" {
  first = open_tab("/?bill=1")
  first.click("Have him perform it")
  perform(open_with_theory(1, [:flamingo, :teapot, :archer]))
  first.click("Skip to the end")
  expect first.is_visible("Not the same shirt")
  first.click("Think again")
  expect card_titles(first) == ["Flamingo", "Teapot", "Archer"]
}

test "clicking about at random breaks nothing" {
  set_time_limit(120s)
  tab = open_tab(each("/?bill=1", "/?bill=12", "/?bill=14", "/?bill=4000000000"))
  tab.set_frame_rate(4)
  tab.run_random_steps(60)
}
