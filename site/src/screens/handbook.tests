import test_tabs { css, open_tab }
import ./helpers { creases_drawn }
import ./reading { piece_of, read_legend }

test "the handbook shows what each pose on the bill does to a fresh shirt" with test_tabs {
  tab = open_tab("/?bill=6")
  tab.click("Book of poses")
  expect tab.texts(css(".entry h3"))
    == ["The Bat", "The Flamingo", "The Limbo", "The Owl", "The Teapot"]

  bat = ".method + .entry"
  expect tab.has_text(css(bat), "Cools the iron 3 shades")
  expect creases_drawn(tab, "{bat} figure:last-child [data-panel=yoke]") == ["bat"]
  expect tab.count(css("{bat} figure:last-child .crease")) == 3
  expect tab.attribute(css("{bat} [data-ringed]"), "data-ringed") == "tail"

  tab.press("escape")
  expect tab.count(css(".entry")) == 0
}

// These two bills have all ten poses between them.
test "each pose's pictures have the creases and the scorch that its card names" with test_tabs {
  set_time_limit(120s)
  tab = open_tab("/?bill={each(6, 12)}")
  cards = read_legend(tab).cards
  tab.click("Book of poses")
  for index, card in cards {
    figures = ":nth-child({index + 1} of .entry) figure"
    creased = card.creases.map(panel => piece_of(figures, panel) + " .crease")
    expect creased.all(
      crease => tab.is_visible(css("{crease}[data-pose={card.title.lower_ascii()}]"))
    )
    expect tab.count(css("{figures} .crease")) == tab.count(css(creased.join(", ")))
    expect tab.is_visible(css("{piece_of(figures, card.irons)} .scorch")) == card.scorches
  }
}

test "the handbook explains each of the worksheet's controls by its name" with test_tabs {
  tab = open_tab("/?bill=1")
  tab.click("Book of poses")
  for name in ["Place", "pin", "Warnings", "Wipe", "Undo", "Show me a step", "Accept", "report"] {
    expect tab.has_text(css(".method"), name)
  }
}

test "the handbook says that the shirt can be laid out flat, for nothing" with test_tabs {
  tab = open_tab("/?bill=1")
  tab.click("Book of poses")
  expect tab.has_text(css(".duties"), "Lay it out flat, by the glass, shows all ten panels")
  expect tab.has_text(css(".duties"), "Looking is free")
}
