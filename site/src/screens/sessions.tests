// Drawn sessions on bill 1's worksheet in two tabs, against a plain model that goes by the page's
// own words.
import random
import test_tabs { BrowserTab, css }
import ../rules/ledger { Ledger }
import ./helpers { cross, crosses, open_worksheet, place, squares_that_are }
import ./saved { saved_ledger }

with test_tabs

const titles = ["Archer", "Flamingo", "Teapot"]
const true_squares: List<Text> = ["Archer 3", "Flamingo 1", "Teapot 2"]

// Each of a tab's changes is the squares that it turned, and whether it left them crossed out.
data Seat { tab: BrowserTab, changes: List<List<(Text, Bool)>> = [] }

fn every_square() -> List<Text> {
  titles.flat_map(title => List.filled_by(3, place => "{title} {place + 1}"))
}

// What the words are paid for as.
fn subject_of(words: Str) -> Text {
  if words.contains("has only") { "bookkeeping" } else { words.cut_text(" On this grid").0 }
}

test "in any session, the grid is what its changes made it, and each subject counts once" {
  set_time_limit(120s)
  var rng = random.new(each(0..6))
  var seats = [Seat { tab: open_worksheet(1) }, Seat { tab: open_worksheet(1) }]
  var crossed = Set<Text>(), heard = Set<Text>()
  for _ in 0..24 {
    edit seat = seats[rng.below(2)]
    tab = copy seat.tab
    (title, column) = (titles[rng.below(3)], "{rng.below(3) + 1}")
    name = "{title} {column}"
    var wanted = List<(Text, Bool)>()
    match rng.below(10) {
      0 | 1 => {
        cross(tab, [name])
        wanted = [(name, not crossed.has(name))]
      }
      2 => {
        place(tab, name)
        wanted = every_square()
          .filter(other => other.starts_with(title) or other.ends_with(column))
          .map(other => (other, other != name))
      }
      3 => {
        tab.click("Wipe")
        wanted = every_square().map(other => (other, false))
      }
      4 => {
        tab.click("Ask the clerk")
        heard.add(tab.texts(css(".clerk q"))[0])
      }
      5 => {
        tab.reload()
        tab.click("Worksheet")
        seat.changes.clear()
      }
      6 => if seat.changes.pop() is some(change) {
        tab.click("Undo")
        for (other, was_crossed) in change {
          if was_crossed { crossed.swap_remove(other) } else { crossed.add(other) }
        }
      }
      else => {
        tab.click("Show me a step")
        words = tab.texts(css(".lesson q"))[0]
        heard.add(subject_of(words))
        is_mistake = true_squares.any(square => crossed.has(square))
        expect words.ends_with("a mistake.") == is_mistake
        expect words.starts_with("You have finished") == (not is_mistake and crossed.size == 6)
        wanted = squares_that_are(tab, "ringed").map(other => (other, not is_mistake))
        expect wanted.all(((other, _)) => true_squares.has(other) == is_mistake)
        if not wanted.is_empty() { tab.click("Accept") }
      }
    }

    turned = wanted.filter(((other, is_crossed)) => crossed.has(other) != is_crossed)
    for (other, is_crossed) in turned {
      if is_crossed { crossed.add(other) } else { crossed.swap_remove(other) }
    }

    if not turned.is_empty() { seat.changes.push(turned) }
    expect tab.is_disabled("Undo") == seat.changes.is_empty()
    for either in seats { expect Set.of(crosses(either.tab)) == crossed }
    ledger = saved_ledger(tab) else Ledger {}
    expect ledger.docket(1).hints == heard.size
  }
}
