// Tools for finding the creases and scorches in a picture.
import colors { Color }
import test_tabs { BrowserTab, css }
import ../screens/reading { Legend, piece_of }
import ../screens/windows { laptop }
import ./pictures { Picture, in_pixels, open_for_pictures, picture_of, speck }

// A crease is its chalk on one side, and that with some white in it on the other.
fn is_chalked(pixel: Color, chalk: Color) -> Bool {
  (seen, pure) = (ink_in(pixel), ink_in(chalk))
  strength = (seen[0] + seen[1] + seen[2]) / (pure[0] + pure[1] + pure[2])
  0.65 < strength < 1.02 and every i in 0..3 { (seen[i] - strength * pure[i]).abs() < 4.0 }
}

fn ink_in(color: Color) -> [F64; 3] {
  [F64(255 - color.red()), F64(255 - color.green()), F64(255 - color.blue())]
}

// How many separate patches of this chalk there are.
fn pieces_of(picture: Picture, chalk: Color) -> Int {
  var is_left = picture.pixels.map(pixel => is_chalked(pixel, chalk)), pieces = 0
  for start in 0..is_left.size {
    if not is_left[start] { continue }

    var waiting: List<Int> = [start], area = 0
    while waiting.pop() is some(at) {
      if not (0 <= at < is_left.size and is_left[at]) { continue }

      is_left[at] = false
      area += 1
      waiting.extend([at - 1, at + 1, at - picture.width, at + picture.width])
    }

    if area >= speck { pieces += 1 }
  }

  pieces
}

// The name tags are edged in chalk too, so they're blanked.
fn picture_without_tags(tab: BrowserTab, swatch: Str) -> Picture {
  var picture = picture_of(tab, swatch)
  if tab.count(css("{swatch} .tag")) == 0 { return picture }

  frame = tab.bounding_box(css(swatch))
  for tag in tab.bounding_boxes(css("{swatch} .tag")) {
    (left, top) = (tag.x - frame.x - 2.0, tag.y - frame.y - 2.0)
    for y in in_pixels(top)..in_pixels(top + tag.height + 4.0) {
      for x in in_pixels(left)..in_pixels(left + tag.width + 4.0) {
        picture.pixels[y * picture.width + x] = colors.rgb(255, 255, 255)
      }
    }
  }

  picture
}

// The newest crease is in one piece, and each newer crease cuts an older one once more.
pub fn expect_swatch_painted(tab: BrowserTab, legend: Legend, swatch: Str, panel: Str) {
  drawn = legend.read_marks(tab, swatch, panel)
  picture = picture_without_tags(tab, swatch)
  for index, card in legend.cards {
    pieces = if drawn.creases.find(card.title) is some(layer) {
      drawn.creases.size - layer
    } else {
      0
    }

    expect (panel, card.title, pieces_of(picture, legend.chalks[index]))
      == (panel, card.title, Int(pieces))
  }

  shade = legend.shades.find_where(color => picture.percent_in(color) >= 5)
  expect (panel, shade.map(index => Int(index) + 1)) == (panel, drawn.shade)
}

// His creases are too small to count the pieces of.
pub fn expect_man_painted(tab: BrowserTab, legend: Legend, man: Str, panel: Str) {
  drawn = legend.read_man(tab, man, panel)
  piece = piece_of(man, panel)
  for index, card in legend.cards {
    layer = drawn.creases.find(card.title) else continue
    crease = picture_of(tab, "{piece} :nth-child({layer + 1} of .crease)")
    expect crease.pixels.count(pixel => is_chalked(pixel, legend.chalks[index])) >= speck
  }

  if drawn.shade is some(shade) {
    expect picture_of(tab, "{piece} .scorch").percent_in(legend.shades[shade - 1]) >= 5
  }
}

// These bills have all ten poses between them, and the darkest scorch and the palest. The last two
// are on a small laptop, and on a phone that's tall enough to need no scrolling.
pub fn open_each_sample() -> BrowserTab {
  (bill, window) = each((5, (1280, 800)), (12, (1280, 800)), (12, laptop), (4, (360, 3200)))
  open_for_pictures(bill, window)
}
