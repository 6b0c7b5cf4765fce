// The window's shape, and keeping the focus in view when it changes.
import browser

// The style sheets change the layout at the same width.
fn fits_three_columns() -> Bool { not Window.matches_media("(max-width: 62rem)") }

pub var is_wide = fits_three_columns()
var size = Window.size()

task follow_the_window {
  loop {
    await Window.wait_for(["resize"])
    @is_wide = fits_three_columns()

    // Unlike the window's own size, this stays put as a phone's address bar slides away.
    @size = (document.document_element.client_width, document.document_element.client_height)
  }
}

task keep_the_focus_in_view {
  restart on @size, @is_wide

  show_the_focus()
}

pub action show_the_focus() {
  restart if running

  await next_draw()

  // A lifted card is fixed to the window, and follows its gap.
  focused = document.query_selector(".sortable-gap") else document.active_element else return
  if not focused.matches("body") { focused.scroll_into_view(block: :nearest) }
}

// Focusing alone doesn't scroll to what has the focus already, or to what partly shows.
pub fn focus_in_view(id: Str) {
  Window.focus(id)
  Window.scroll_into_view(id)
}
