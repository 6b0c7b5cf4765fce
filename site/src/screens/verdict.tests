import test_tabs { BrowserTab, css, open_tab, wait }
import ../rules/ledger { Docket }
import ../rules/poses { Pose }
import ../rules/sleuth { act_out }
import ./helpers { arrange, open_with_docket, perform }
import ./reading { read_legend }
import ./saved { save_dockets }
import ./windows { is_in_view, open_in_window }

with test_tabs

test "the verdict draws both shirts, on the men and side by side, wherever they differ" {
  set_time_limit(120s)

  // The cards stay in their first order, which is wrong in many ways.
  tab = open_tab("/?bill={each(1, 7, 12)}")
  legend = read_legend(tab)
  titles = legend.cards.map(card => card.title)
  truth = legend.solve(tab).filter_map(title => titles.find(title).map(index => Int(index)))
  theory = truth.sorted()
  differing = tab.texts(css(".glass [role=tab]"))
    .filter(panel => act_out(legend.cards, truth, panel) != act_out(legend.cards, theory, panel))

  perform(tab)
  expect not differing.is_empty() and tab.texts(css("[role=tab]")) == differing
  for panel in differing {
    tab.click(panel)
    expect tab.texts(css(".comparison b")) == ["Evidence", "Yours"]
    for (order, man, exhibit) in [(truth, ".evidence", "first"), (theory, "#performer", "last")] {
      expected = act_out(legend.cards, order, panel)
      expect legend.read_marks(tab, ".comparison figure:{exhibit}-of-type", panel) == expected
      expect legend.read_man(tab, man, panel) == expected
    }
  }
}

test "a second wrong theory of the very last bill gets its verdict" {
  tab = open_tab("/?bill=9223372036854775806")
  perform(tab)
  tab.click("Think again")
  arrange(tab, ["Owl"])
  perform(tab)
  expect tab.is_visible("Not the same shirt")
}

const first_and_last: List<(Int, List<Pose>)> = [
  (1, [:flamingo, :teapot, :archer]),
  (Int.max_value() - 1, [:concertina, :archer, :owl, :magistrate, :teapot, :flamingo]),
]

test "a performance ends in its verdict and a quip, however large the docket's numbers are" {
  set_time_limit(120s)
  (bill, truth) = each(first_and_last)
  wrong_theories = each(0, 2, Int.max_value() - 1)
  hints = each(0, Int.max_value())
  is_right = each(false, true)
  theory = if is_right { truth } else { truth.reversed() }
  tab = open_with_docket(Docket { bill, theory, wrong_theories, hints })
  perform(tab)
  expect tab.is_visible(if is_right { "Claim settled" } else { "Not the same shirt" })
  expect tab.is_visible(css("#performer .quip"))
  expect tab.is_visible(css(".seal-bronze")) == (is_right and max(wrong_theories, hints) > 2)
}

test "on a tablet, the page doesn't jump past the verdict as it's given" {
  tab = open_in_window(12, (768, 1024))
  perform(tab)
  expect is_in_view(tab, ".stamp", (768, 1024))
}

test "Enter, pressed too late to skip, doesn't throw the verdict away" {
  tab = open_tab("/?bill=1")
  tab.set_frame_rate(4)
  tab.click("Have him perform it")
  expect tab.is_focused("Skip to the end")
  wait(7s)
  tab.press("enter")
  expect tab.is_visible("Not the same shirt")
}

test "in any window, a verdict opens on both shirts, and stays until it's tabbed out of" {
  set_time_limit(120s)
  window = each((360, 560), (800, 360), (768, 1024), (900, 700), (1280, 600))
  is_right = each(false, true)
  (bill, truth) = first_and_last[0]
  tab = open_in_window(bill, window)
  save_dockets(tab, [Docket { bill, theory: if is_right { truth } else { truth.reversed() } }])
  tab.set_frame_rate(4)
  tab.click("Have him perform it")
  if each("skip", "watch") == "skip" { tab.click("Skip to the end") } else { wait(7s) }

  expect tab.is_focused(css(".stamp"))
  tab.press("enter")
  expect tab.is_visible(if is_right { "Claim settled" } else { "Not the same shirt" })
  for man in [".evidence", "#performer"] { expect is_in_view(tab, "{man} .man", window) }

  way_on = if is_right { "On to the next bill" } else { "Think again" }
  for _ in 0..3 {
    if not tab.is_focused(way_on) { tab.press("tab") }
  }

  expect tab.is_focused(way_on)
}
