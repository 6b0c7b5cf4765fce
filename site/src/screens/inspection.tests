import test_tabs { css, open_tab }
import ../rules/sleuth { Sighting }
import ./helpers { creases_drawn, under_the_glass }
import ./reading { read_legend }
import ./windows { laptop, open_in_window }

with test_tabs

// The first bill's order is Flamingo, Teapot, Archer.
test "the man and the glass both draw the newer crease over the older" {
  tab = open_tab("/?bill=1")
  expect creases_drawn(tab, ".claimant [data-panel=right_cuff]") == ["teapot", "archer"]
  expect creases_drawn(tab, ".glass") == ["teapot", "archer"]
  expect tab.texts(css(".glass .pose-name")) == ["Flamingo", "Archer", "Teapot"]

  tab.click(css(".claimant [data-panel=left_cuff]"))
  expect tab.attribute(css(".swatch"), "aria-label") == "No creases."
  expect tab.texts(css(".glass dd")) == ["Archer", "Flamingo"]
}

test "the glass says which poses crease a panel, in the same words whether or not a crease is left" {
  tab = open_tab("/?bill=12")
  (panel, cloth, ironer, rumplers) = each(
    ("collar", "No creases.", "Owl", "Bat Pretzel"),
    ("right cuff", "Archer across Scorpion.", "no pose on this bill", "Archer Scorpion"),
  )

  tab.click(panel)
  expect (tab.attribute(css(".swatch"), "aria-label") else "").starts_with(cloth)
  expect tab.texts(css(".glass dt")) == ["Pose that irons it", "Poses that crease it"]
  expect tab.texts(css(".glass dd:first-of-type")) == [ironer]
  expect tab.texts(css(".glass dd:last-of-type .pose-name")).join(" ") == rumplers
  expect tab.texts(css(".glass .caveat"))
    == ["Each creases it whenever he does that pose, whether or not the crease is still there."]
}

test "the glass says so when no pose creases a panel" {
  tab = open_tab("/?bill=1")
  tab.click("yoke")
  expect tab.texts(css(".glass dd:last-of-type")) == ["no pose on this bill"]
  expect tab.count(css(".glass .caveat")) == 0
}

test "he turns around when he's asked to, or when a panel on his other side is picked" {
  tab = open_tab("/?bill=1")
  tab.click("paunch")
  expect tab.count(css(".claimant [data-panel=back]")) == 0
  tab.click("Turn him around")
  expect creases_drawn(tab, ".claimant [data-panel=back]") == ["archer"]
  expect under_the_glass(tab) == "tail"
  tab.click("front")
  expect creases_drawn(tab, ".claimant [data-panel=front]") == ["teapot"]
}

test "turning him leaves the collar under the glass, and trades a panel that goes out of sight" {
  tab = open_in_window(12, laptop)
  for (before, after, words) in [
    ("collar", "collar", "Mind the chin."),
    ("yoke", "front", "It stays on."),
    ("tail", "paunch", "It stays on."),
    ("front", "back", "It stays on."),
  ] {
    tab.click(before)
    if before == "collar" { expect tab.texts(css(".claimant .quip")) == [words] }
    tab.click("Turn him around")
    expect under_the_glass(tab) == after and tab.texts(css(".claimant .quip")) == [words]
  }
}

// The sixth begins Teapot, Bat, Limbo, Owl.
test "a scorch is drawn in its shade, and matched on the chart" {
  tab = open_tab("/?bill=6")
  tab.click("front")
  expect tab.texts(css(".scorch-chart [aria-current]")) == ["5"]
  expect tab.attribute(css(".glass .scorch"), "fill") == "#a25a1d"
  tab.click("collar")
  expect tab.texts(css(".scorch-chart figcaption")) == ["This scorch is toast, shade 6."]
  expect tab.count(css(".scorch-chart li")) == 7
}

test "nothing under the waistcoat is drawn or charted" {
  tab = open_tab("/?bill=12")
  tab.click("front")
  expect tab.attribute(css(".swatch"), "aria-label") == "Under the waistcoat."
  expect tab.count(css(".claimant [data-panel=front] :is(.crease, .scorch)")) == 0
  expect tab.count(css(".scorch-chart [aria-current]")) == 0
}

test "each crease is in its own pose's chalk, with its name at the end of it" {
  tab = open_tab("/?bill=1")
  expect tab.attribute(css(".glass [data-pose=teapot] .chalk"), "fill") == "#3d8fdc"
  expect tab.attribute(css(".glass [data-pose=archer] .chalk"), "fill") == "#2f9450"

  // The Teapot's crease starts at the left of the swatch, and the Archer's at the top.
  expect tab.count(css(".glass [data-pose=teapot] .chalk[d^='M-124.']")) == 1
  expect tab.attribute(css(".tag", text: "Teapot"), "transform") == "translate(-124.2 20.8)"
  expect tab.attribute(css(".tag", text: "Archer"), "transform") == "translate(48.6 -68.8)"
}

test "his left is labeled on the side where his left cuff is, whichever way he faces" {
  tab = open_tab("/?bill=1")
  for side in [1.0, -1.0] {
    middle = tab.bounding_box(css(".claimant [data-panel=collar]")).x
    expect (tab.bounding_box(css(".claimant [data-panel=left_cuff]")).x - middle).sign() == side
    expect (tab.bounding_box(css(".hand", text: "his left")).x - middle).sign() == side
    tab.click("Turn him around")
  }
}

test "on every panel the man, the glass, its tags, its notes and the chart agree" {
  set_time_limit(120s)
  (bill, has_waistcoat) = each((7, false), (12, true))
  tab = open_tab("/?bill={bill}")
  legend = read_legend(tab)
  panels = tab.texts(css(".glass [role=tab]"))
  expect panels.size == 10
  for panel in panels {
    tab.click(panel)
    seen = legend.read_marks(tab, ".glass", panel)
    expect legend.read_man(tab, ".claimant", panel) == seen
    expect tab.texts(css(".glass .tag")).sorted() == seen.creases.sorted()
    expect tab.texts(css(".scorch-chart [aria-current]")).join(" ").to_int() == seen.shade

    ironers = legend.cards.filter(card => card.irons == panel)
    rumplers = legend.cards.filter(card => card.creases.has(panel))
    expect tab.texts(css("dd:first-of-type .pose-name")) == ironers.map(card => card.title)
    expect tab.texts(css("dd:last-of-type .pose-name")) == rumplers.map(card => card.title)

    is_covered = has_waistcoat and panel is "front" | "paunch" | "back"
    expect tab.is_visible("Under the waistcoat.") == is_covered
    if is_covered { expect seen == Sighting { panel } }
  }
}
