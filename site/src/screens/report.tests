import test_tabs { css, open_tab }
import ./helpers { cross, crosses, open_with_theory, perform, settle, squares_that_are }
import ./saved { all_that_is_saved, key_of_ledger }
import ./windows { laptop, open_in_window }

with test_tabs

test "there's no report before a bill is settled, even after a wrong performance" {
  tab = open_tab("/?bill=12")
  expect not tab.is_visible("Report")
  perform(tab)
  expect not tab.is_visible("Report")
  tab.click("Think again")
  expect not tab.is_visible("Report")
}

test "the report comes with the verdict, and doesn't give it away beforehand" {
  tab = open_with_theory(1, [:flamingo, :teapot, :archer])
  tab.click("Have him perform it")
  expect not tab.is_visible("Report")
  tab.click("Skip to the end")
  tab.click("Report")
  expect tab.texts(css(".answer p")) == ["Flamingo, Teapot, Archer"]
  tab.press("escape")
  tab.click("Look again")
  expect tab.is_visible("Report") and tab.is_visible(css(".seal-gold"))
}

test "a bill that a release without lessons settled has its report, which changes nothing" {
  set_time_limit(120s)
  tab = helpers.open_worksheet(12)
  cross(tab, ["Scorpion 2"])
  tab.store(
    :unsent,
    key_of_ledger,
    `{"dockets":[{"bill":12,"theory":[],"jottings":"Owl?","wrong_theories":0,"hints":1,`
      + `"is_settled":true,"wrong_orders":[],"remarks":[{"objection":{"seen":`
      + `{"panel":"collar","mark":{"scorch":9}}}}]}]}`,
  )

  saved = all_that_is_saved(tab)
  tab.click("Report")
  reasons = tab.texts(css(".report p"))
  expect reasons[0].starts_with("The scorch on the yoke is shade 2.")
  expect reasons[1].starts_with("The scorch on the collar is shade 10.")
  (first, second) = (".report li:nth-child(1)", ".report li:nth-child(2)")
  expect squares_that_are(tab, "crossed out", first) == []
  expect squares_that_are(tab, "ringed", first).size == 9
  expect squares_that_are(tab, "crossed out", second) == squares_that_are(tab, "ringed", first)
  expect squares_that_are(tab, "ringed", second).size == 8
  for covered in ["the front", "the paunch", "the back"] {
    expect not reasons.any(reason => reason.contains(covered))
  }

  expect reasons.last() == "Magistrate, Scorpion, Limbo, Archer, Pretzel, Concertina, Bat, Owl"
  expect squares_that_are(tab, "placed", ".answer").size == 8
  tab.click("Close")
  expect all_that_is_saved(tab) == saved and crosses(tab) == ["Scorpion 2"]
  expect tab.is_visible(css(".seal-silver"))
}

test "each step of a report is headed by its panel, its witness or Bookkeeping" {
  set_time_limit(120s)
  tab = open_in_window(9, laptop)
  _ = settle(tab, ["Scorpion", "Pretzel", "Flamingo", "Owl", "Magistrate", "Bat"])
  tab.click("Report")
  headings = tab.texts(css(".report h3"))
  expect headings[..6] == [
    "1. The collar", "2. The yoke", "3. The collar", "4. Bookkeeping", "5. The collar",
    "6. The strongman",
  ]

  expect headings[11].starts_with("12. ") and headings[12..] == ["The order of events"]
}
