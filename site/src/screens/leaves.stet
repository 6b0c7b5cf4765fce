// In a wide window the paperwork shares a column, and one leaf of it is on top.
import browser
import ./ids

// A leaf is drawn in the element `sheet_id`, and is focused at `own_id`. The grid and the pins
// share a sheet.
pub table Leaf | sheet_id: Literal | own_id: Literal {
  memo         | ids.papers        | ids.papers
  grid         | ids.worksheet     | ids.worksheet
  pins         | ids.worksheet     | ids.pinboard
}

// The value for `data-leaves`, by which an element says which leaves it and its children are on.
pub fn on_leaves(leaves: [Leaf]) -> Text { leaves.map(leaf => leaf.name).join(" ") }

// The leaf that has to be on top for this element to show.
pub fn leaf_to_show(element: Element, on_top: Leaf) -> Leaf {
  names = element.closest("[data-leaves]")?.get_attribute("data-leaves") else return on_top
  leaves = names.words().filter_map(name => Leaf.from_name(name))
  if leaves.has(on_top) { on_top } else { leaves[0] }
}
