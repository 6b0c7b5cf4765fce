// In a narrow window a bill is several screens tall, so a bar along the bottom leads about it.
import icons { Icon }
import ./parts { Warning }

// `papers` is what this bill's papers are called.
pub view Signposts(papers: Str, broken_pins: Int) {
  <nav class="signposts" aria-label="Parts of this bill">
    <button class="plain" on.click={go_to("papers")}><Icon name={icons.file_text}/>{papers}</button>
    <button class="plain" on.click={go_to("claimant")}><Icon name={icons.shirt}/>"Man"</button>
    <button class="plain" on.click={go_to("glass")}><Icon name={icons.search}/>"Glass"</button>
    <button class="plain" on.click={go_to("worksheet")}>
      <Icon name={icons.grid_3x3}/>"Worksheet"
      if broken_pins > 0 {
        " " <Warning>"{broken_pins.with_noun("pin", "pins")} broken"</Warning>
      }
    </button>
    <button
      class="plain"
      on.click={
        go_to("theory")
        Window.scroll_into_view("cards")
      }
    >
      <Icon name={icons.gallery_horizontal}/>"Cards"
    </button>
  </nav>
}

fn go_to(id: Str) {
  Window.focus(id)
  Window.scroll_to(id)
}
