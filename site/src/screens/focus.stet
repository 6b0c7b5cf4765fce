// Keeps the keyboard's focus where it can be seen.
import browser

// Leaves the focus where it is, and scrolls to it once the page has been drawn.
pub action scroll_to_it() {
  restart if running

  await next_draw()

  // A lifted card is fixed to the window, and follows its gap.
  focused = document.query_selector(".sortable-gap") else document.active_element else return
  if not focused.matches("body") { focused.scroll_into_view(block: :nearest) }
}

// Focusing alone doesn't scroll to what has the focus already, or to what partly shows.
pub fn move_to(id: Str) {
  Window.focus(id)
  Window.scroll_into_view(id)
}
