import test_tabs { css, open_tab }
import ./helpers { creases_drawn }

test "the handbook shows what each pose on the bill does to a fresh shirt" with test_tabs {
  tab = open_tab("/?bill=6")
  tab.click("Book of poses")
  expect tab.texts(css(".entry h3"))
    == ["The Bat", "The Flamingo", "The Limbo", "The Owl", "The Teapot"]

  bat = ".duties + .entry"
  expect tab.has_text(css(bat), "Cools the iron 3 shades")
  expect creases_drawn(tab, "{bat} figure:last-child [data-panel=yoke]") == ["bat"]
  expect tab.count(css("{bat} figure:last-child .crease")) == 3
  expect tab.attribute(css("{bat} [data-ringed]"), "data-ringed") == "tail"

  tab.press("escape")
  expect tab.count(css(".entry")) == 0
}
