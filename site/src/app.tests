import test_tabs { css, open_tab }

test "each pose is drawn with the creases that it makes" with test_tabs {
  tab = open_tab("/")
  expect tab.count(css("[aria-label='The Archer'] [data-panel=right_shoulder] .crease")) == 1
  expect tab.count(css("[aria-label='The Archer'] [data-panel=left_cuff] .crease")) == 0
}
