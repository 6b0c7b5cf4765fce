import test_tabs { css, open_tab }
import ./helpers { creases_drawn }

with test_tabs

// The first bill's order is Flamingo, Teapot, Archer.
test "the man and the glass both draw the newer crease over the older" {
  tab = open_tab("/?bill=1")
  expect creases_drawn(tab, ".claimant [data-panel=right_cuff]") == ["teapot", "archer"]
  expect creases_drawn(tab, ".glass") == ["teapot", "archer"]
  expect tab.texts(css(".glass .pose-name")) == ["Flamingo", "Archer", "Teapot"]

  tab.click(css(".claimant [data-panel=left_cuff]"))
  expect tab.attribute(css(".swatch"), "aria-label") == "No creases."
  expect tab.texts(css(".glass dd")) == ["Archer", "Flamingo"]
}

test "he turns around when he's asked to, or when a panel on his other side is picked" {
  tab = open_tab("/?bill=1")
  tab.click("paunch")
  expect tab.count(css(".claimant [data-panel=back]")) == 0
  tab.click("Turn him around")
  expect creases_drawn(tab, ".claimant [data-panel=back]") == ["archer"]
  expect tab.texts(css("[aria-selected=true]")) == ["tail"]
  tab.click("front")
  expect creases_drawn(tab, ".claimant [data-panel=front]") == ["teapot"]
}

// The sixth begins Teapot, Bat, Limbo, Owl.
test "a scorch is drawn in its shade, and matched on the chart" {
  tab = open_tab("/?bill=6")
  tab.click("front")
  expect tab.texts(css(".scorch-chart [aria-current]")) == ["5"]
  expect tab.attribute(css(".glass .scorch"), "fill") == "#a25a1d"
  tab.click("collar")
  expect tab.texts(css(".scorch-chart figcaption")) == ["This scorch is toast, shade 6."]
  expect tab.count(css(".scorch-chart li")) == 7
}

test "nothing under the waistcoat is drawn or charted" {
  tab = open_tab("/?bill=12")
  tab.click("front")
  expect tab.attribute(css(".swatch"), "aria-label") == "Under the waistcoat."
  expect tab.count(css(".claimant [data-panel=front] :is(.crease, .scorch)")) == 0
  expect tab.count(css(".scorch-chart [aria-current]")) == 0
}
