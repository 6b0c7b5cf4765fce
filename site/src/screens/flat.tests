import test_tabs { BrowserTab, css, open_tab }
import ./helpers {
  arrange, card_titles, creases_drawn, cross, crosses, has_his_back_to_me, open_worksheet, perform,
  under_the_glass,
}
import ./reading { read_legend }
import ./saved { all_that_is_saved }
import ./windows { laptop, open_in_window }

with test_tabs

fn lay_flat(bill: Int) -> BrowserTab {
  tab = open_tab("/?bill={bill}")
  tab.click("Lay it out flat")
  tab
}

fn totals(tab: BrowserTab) -> Text { tab.texts(css(".totals")).join("") }

fn panels(tab: BrowserTab) -> Text { tab.texts(css(".tile b")).join(", ") }

fn words(tab: BrowserTab) -> List<Text> { tab.texts(css(".tile .words")) }

fn tile(panel: Str) -> Text { css(".tile b", text: panel) }

fn expect_first_bill_laid_flat(tab: BrowserTab) {
  expect totals(tab) == "8 creases and no scorches"
  expect panels(tab)
    == "right cuff, collar, right shoulder, front, paunch, back, tail, left shoulder, left cuff, yoke"
  expect words(tab)[0] == "Archer across Teapot."
  expect creases_drawn(tab, ".spread li:first-child") == ["teapot", "archer"]
  expect words(tab)[7..] == ["No marks.", "No marks.", "No marks."]
}

test "bill 1 has its busiest panel first, and those with no marks last" {
  expect_first_bill_laid_flat(lay_flat(1))
}

test "on bill 4, a scorch counts as a mark" {
  tab = lay_flat(4)
  expect totals(tab) == "13 creases and 2 scorches"
  expect panels(tab)
    == "left shoulder, right shoulder, paunch, yoke, back, tail, collar, left cuff, front, right cuff"
  expect words(tab)[6] == "No creases. Scorched treacle, shade 2."
  expect words(tab)[8] == "No creases. Scorched gravy, shade 4."
}

test "on bill 17, the words give the creases from newest to oldest, and then the shade" {
  tab = lay_flat(17)
  expect totals(tab) == "15 creases and 3 scorches"
  expect panels(tab)
    == "collar, right cuff, yoke, front, paunch, back, right shoulder, tail, left shoulder, left cuff"
  expect words(tab)[0] == "Teapot across Bat across Pretzel. Scorched charcoal, shade 1."
  expect words(tab)[2] == "Limbo across Bat. Scorched mahogany, shade 3."
}

// The front has a crease and a scorch, and the paunch has two creases.
test "on bill 12, what the waistcoat hides isn't drawn, named, counted or ranked" {
  tab = lay_flat(12)
  expect totals(tab) == "10 creases and 2 scorches outside the waistcoat"
  expect panels(tab)
    == "yoke, left shoulder, right cuff, collar, right shoulder, left cuff, front, paunch, back, tail"
  expect words(tab)[6..9].all(it => it == "Under the waistcoat.")
  expect tab.count(css(".spread .covered")) == 3
  expect (tab.count(css(".spread .crease")), tab.count(css(".spread .scorch"))) == (10, 2)
}

test "each panel's picture and words are those that the glass gives it" {
  set_time_limit(120s)
  tab = open_tab("/?bill={each(9, 17)}")
  legend = read_legend(tab)
  for place in 1..=10 {
    tab.click("Lay it out flat")
    item = ".spread li:nth-child({place})"
    (panel, said) = (tab.texts(css("{item} b"))[0], words(tab)[place - 1])
    drawn = legend.read_marks(tab, item, panel)
    tab.click(css("{item} .swatch"))
    expect under_the_glass(tab) == panel and legend.read_marks(tab, ".glass", panel) == drawn
    expect tab.attribute(css(".glass .swatch"), "aria-label")
      == said.replace("No marks.", "No creases.")
  }
}

test "by the keyboard alone, a panel goes under the glass, and Escape leaves it there" {
  tab = open_tab("/?bill=7")
  key = each("enter", "space")
  expect not has_his_back_to_me(tab)
  tab.press_in("Turn him around", "tab")
  tab.press(key)
  tab.press("tab")
  expect tab.texts(css(":focus b")) == ["yoke"]
  tab.press(key)
  expect tab.count(css("dialog")) == 0 and tab.is_focused("Lay it out flat")
  expect under_the_glass(tab) == "yoke" and has_his_back_to_me(tab)

  tab.press(key)
  for _ in 0..2 { tab.press("tab") }
  expect tab.is_focused(css(".spread li:nth-child(2) button"))
  tab.press("escape")
  expect tab.count(css("dialog")) == 0 and tab.is_focused("Lay it out flat")
  expect under_the_glass(tab) == "yoke" and has_his_back_to_me(tab)
}

// A script's click gives the button no focus, as a mouse's doesn't in some browsers.
test "however it's closed, the focus goes to the button, and only a choice moves the glass" {
  tab = open_tab("/?bill=7")
  tab.click("tail")
  tab.fire_event("Lay it out flat", "click")
  way = each("Close", "Escape", "outside", "collar", "front")
  match way {
    "Close" => tab.click("Close")
    "Escape" => tab.press("escape")
    "outside" => {
      tab.point_at(css("dialog"), 40.0, -20.0)
      tab.pointer_down()
      tab.pointer_up()
    }
    panel => tab.click(tile(panel))
  }

  expect tab.count(css("dialog")) == 0 and tab.is_focused("Lay it out flat")
  expect under_the_glass(tab) == if way is "collar" | "front" { way } else { "tail" }
  expect has_his_back_to_me(tab) == (way != "front")
}

test "looking changes nothing that's saved, and the leaflet doesn't follow my work" {
  tab = open_tab("/?bill=1")
  tab.type("Your notes", "Archer last")
  tab.click("Worksheet")
  cross(tab, ["Flamingo 1"])
  arrange(tab, ["Flamingo", "Teapot", "Archer"])
  saved = all_that_is_saved(tab)

  tab.click("Lay it out flat")
  expect_first_bill_laid_flat(tab)
  tab.click(tile("tail"))
  expect all_that_is_saved(tab) == saved and under_the_glass(tab) == "tail"
  expect crosses(tab) == ["Flamingo 1"] and card_titles(tab) == ["Flamingo", "Teapot", "Archer"]
  tab.click("Memo")
  expect tab.value("Your notes") == "Archer last"
  perform(tab)
  expect tab.is_visible("Claim settled") and tab.is_visible(css(".seal-gold"))
}

test "opening it abandons a lifted card's move, and keeps the clerk's step" {
  tab = open_worksheet(1)
  tab.click("Show me a step")
  (saved, lesson) = (all_that_is_saved(tab), tab.texts(css(".lesson q")))
  tab.press_in("Move The Teapot", "space")
  tab.press("left")
  tab.click("Lay it out flat")
  tab.click(tile("yoke"))
  expect card_titles(tab) == ["Archer", "Flamingo", "Teapot"] and tab.is_focused("Lay it out flat")
  expect all_that_is_saved(tab) == saved
  expect lesson.size == 1 and tab.texts(css(".lesson q")) == lesson
}

test "a double click on a panel doesn't go through to the button that lies under it" {
  tab = open_in_window(17, laptop)
  button = tab.bounding_box("Have him perform it")
  tab.click("Lay it out flat")
  last = css(".spread li:last-child button")
  corner = tab.bounding_box(last)
  tab.point_at(last, button.x - corner.x + 20.0, button.y - corner.y + 10.0)
  tab.double_click(last)
  expect all_that_is_saved(tab) == [] and under_the_glass(tab) == "left cuff"
  expect tab.is_focused("Lay it out flat")
}
