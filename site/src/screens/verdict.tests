import test_tabs { css, open_tab }
import ../rules/sleuth { act_out }
import ./helpers { perform }
import ./reading { read_legend }

with test_tabs

test "the verdict draws both shirts, on the men and side by side, wherever they differ" {
  set_time_limit(120s)

  // The cards stay in their first order, which is wrong in many ways.
  tab = open_tab("/?bill={each(1, 7, 12)}")
  legend = read_legend(tab)
  titles = legend.cards.map(card => card.title)
  truth = legend.solve(tab).filter_map(title => titles.find(title).map(index => Int(index)))
  theory = truth.sorted()
  differing = tab.texts(css(".glass [role=tab]"))
    .filter(panel => act_out(legend.cards, truth, panel) != act_out(legend.cards, theory, panel))

  perform(tab)
  expect not differing.is_empty() and tab.texts(css("[role=tab]")) == differing
  for panel in differing {
    tab.click(panel)
    expect tab.texts(css(".comparison b")) == ["Evidence", "Yours"]
    for (order, man, exhibit) in [(truth, ".evidence", "first"), (theory, "#performer", "last")] {
      expected = act_out(legend.cards, order, panel)
      expect legend.read_marks(tab, ".comparison figure:{exhibit}-of-type", panel) == expected
      expect legend.read_man(tab, man, panel) == expected
    }
  }
}

test "a second wrong theory of the very last bill gets its verdict" {
  tab = open_tab("/?bill=9223372036854775806")
  perform(tab)
  tab.click("Think again")
  perform(tab)
  expect tab.is_visible("Not the same shirt")
}
