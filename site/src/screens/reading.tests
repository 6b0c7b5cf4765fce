// Reads a bill off the page as a player would: the cards' words, and the marks by their colors.
// Like the sleuth, this imports nothing from the rules or the art.
import colors { Color }
import test_tabs { BrowserTab, css }
import ../rules/sleuth { Card, Sighting, fitting_orders }

// The cards as they're laid out, the color on each of them, and the colors of the scorch chart.
pub data Legend { cards: List<Card>, chalks: List<Color>, shades: List<Color> }

pub fn read_legend(tab: BrowserTab) -> Legend {
  var legend = Legend { cards: [], chalks: [], shades: [] }
  for index, title in tab.texts(css(".cards h3")) {
    card = ".cards li:nth-child({index + 1}) .pose-card"
    legend.cards.push(read_card(title, tab.texts(css("{card} p"))))
    legend.chalks.push(styled_color(tab, css(card)))
  }

  for shade in 1..=tab.count(css(".scorch-chart li")) {
    legend.shades.push(styled_color(tab, css(".scorch-chart li", text: "{shade}")))
  }

  legend
}

fn read_card(title: Str, lines: [Text]) -> Card {
  scorched = lines[0].strip_prefix("Irons & scorches ")
  Card {
    title,
    irons: scorched else after("Irons ", lines[0]),
    scorches: scorched is not none,
    creases: after("Creases ", lines[1]).split_text(", ").map(panel => "{panel}"),
    cools: if lines.get(2) is some(line) {
      after("Cools the iron ", line).cut(' ').0.to_int() else panic("this isn't a number")
    } else {
      1
    },
  }
}

fn after(opening: Str, line: Str) -> Text {
  line.strip_prefix(opening) else panic("the card says something else")
}

fn styled_color(tab: BrowserTab, target: Str) -> Color {
  style = tab.attribute(target, "style") else panic("this has no style")
  color_of(style.cut(':').1?.replace(";", ""))
}

fn color_of(text: Text?) -> Color {
  colors.parse((text else "").trim()) else panic("this isn't a color")
}

// The marks that are drawn in this part of the page, which shows the named panel.
pub fn Legend.read_marks(self, tab: BrowserTab, inside: Str, panel: Str) -> Sighting {
  var seen = Sighting { panel }
  for layer in 1..=tab.count(css("{inside} .crease")) {
    chalk = color_of(tab.attribute(css("{inside} :nth-child({layer} of .crease) .chalk"), "fill"))
    seen.creases.push(@cards[only_match(@chalks, chalk)].title)
  }

  if tab.count(css("{inside} .scorch")) > 0 {
    seen.shade = 1 + only_match(@shades, color_of(tab.attribute(css("{inside} .scorch"), "fill")))
  }

  seen
}

// The same for a panel of the man who's in this part of the page.
pub fn Legend.read_man(self, tab: BrowserTab, inside: Str, panel: Str) -> Sighting {
  piece = piece_of(inside, panel)
  expect tab.is_visible(css(piece))
  @read_marks(tab, piece, panel)
}

pub fn piece_of(man: Str, panel: Str) -> Text { "{man} [data-panel={panel.replace(" ", "_")}]" }

fn only_match(key: [Color], color: Color) -> Int {
  expect key.count(it => it == color) == 1
  key.find(color) else panic("it was just counted")
}

// Puts each panel under the glass, and leaves out those that the waistcoat covers.
pub fn Legend.inspect(self, tab: BrowserTab) -> List<Sighting> {
  var sightings = List<Sighting>()
  for panel in tab.texts(css(".glass [role=tab]")) {
    tab.click(panel)
    if tab.is_visible("Under the waistcoat.") { continue }

    sightings.push(@read_marks(tab, ".glass", panel))
  }

  sightings
}

// The cards' titles, in the only order that fits the glass and the witnesses' own words.
pub fn Legend.solve(self, tab: BrowserTab) -> List<Text> {
  fitting = fitting_orders(@cards, @inspect(tab), tab.texts(css(".testimony q")))
  expect fitting.size == 1
  fitting[0]
}
