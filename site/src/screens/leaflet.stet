// A leaflet opens over the page, and the focus goes back to its button when it closes.
import browser
import widgets/dialog
import ./focus

pub view Leaflet(title: Str, is_broad: Bool = false, on.close, children: view()) {
  // The browser gives the focus back without scrolling, though the window may have changed shape.
  task scroll_back_on_closing {
    on_exit(() => focus.scroll_to_it())
    await until false
  }

  <dialog.Dialog class="leaflet" class.broad={is_broad} aria-label={title} on.close={on.close()}>
    <header><h2>{title}</h2><button on.click={on.close()}>"Close"</button></header>
    children()
  </dialog.Dialog>
}

// Opens and closes a leaflet, for a button that has to end up with the focus in any browser. Some
// don't focus a button that's clicked, so the dialog alone wouldn't go back to it.
pub helper opener(button_id: Str) {
  pub var is_open = false

  pub fn open() { @is_open = true }

  pub fn close() {
    @is_open = false
    Window.focus(button_id)
  }

  // The second half of a double click that closes the leaflet lands on whatever it covered. Stet
  // drops that click, but its press would still take the focus.
  task keep_the_focus_through_a_double_click {
    window.on_mousedown(press => {
      if press.detail > 1 and document.active_element?.id == button_id { press.prevent_default() }
    })

    await until false
  }
}
