// In a narrow window a bill is several screens tall, so a bar along the bottom leads about it.
import icons { Icon }
import ./ids
import ./parts { Warning }

// `papers` is what this bill's papers are called.
pub view Signposts(papers: Str, broken_pins: Int) {
  <nav class="signposts" aria-label="Parts of this bill">
    <Signpost to={ids.papers}><Icon name={icons.file_text}/>{papers}</Signpost>
    <Signpost to={ids.claimant}><Icon name={icons.shirt}/>"Man"</Signpost>
    <Signpost to={ids.glass}><Icon name={icons.search}/>"Glass"</Signpost>
    <Signpost to={ids.worksheet}>
      <Icon name={icons.grid_3x3}/>"Worksheet"
      if broken_pins > 0 {
        " " <Warning>"{broken_pins.with_noun("pin", "pins")} broken"</Warning>
      }
    </Signpost>
    <Signpost to={ids.theory} on.arrive={Window.scroll_into_view(ids.cards)}>
      <Icon name={icons.gallery_horizontal}/>"Cards"
    </Signpost>
  </nav>
}

// `to` is the id of a part of the bill.
view Signpost(to: Str, on.arrive, children: view()) {
  <button
    class="plain"
    data-leads-to={to}
    on.click={
      Window.focus(to)
      Window.scroll_to(to)
      on.arrive()
    }
  >
    children()
  </button>
}
