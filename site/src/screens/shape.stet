// The window's shape, and keeping the focus in view when it changes.
import browser
import ./focus

// The style sheets change the layout at the same width.
fn fits_three_columns() -> Bool { not Window.matches_media("(max-width: 62rem)") }

pub var is_wide = fits_three_columns()
var size = Window.size()

task measure_the_window {
  loop {
    await Window.wait_for(["resize"])
    @is_wide = fits_three_columns()

    // Unlike the window's own size, this stays put as a phone's address bar slides away.
    @size = (document.document_element.client_width, document.document_element.client_height)
  }
}

task keep_the_focus_in_view {
  restart on @size, @is_wide

  focus.scroll_to_it()
}
