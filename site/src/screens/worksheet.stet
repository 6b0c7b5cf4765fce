// The sheet on which the assessor works a bill out.
import icons { Icon }
import ../office
import ../rules/poses { Pose }
import ../rules/reasoning { Square }
import ./grid { PencilGrid }
import ./ids
import ./leaves { Leaf, on_leaves }
import ./pins { Pinboard }

// The tool that's chosen, and the pin that's being made. Neither is saved, and the sheet isn't
// always drawn, so its caller keeps them for it.
pub type InHand { is_placing: Bool, draft_pin: (Pose, Pose) }

pub fn InHand.new(poses: [Pose]) -> InHand {
  InHand { is_placing: false, draft_pin: (poses[0], poses[1]) }
}

// `order` is how the cards lie, and the children go beside the grid.
pub view WorksheetPage(
  poses: [Pose],
  order: [Pose],
  workings: office.workings,
  leaves: [Leaf],
  ringed: [Square],
  edit in_hand: InHand,
  children: view(),
) {
  live grid = workings.sheet.grid

  fn press(square: Square) {
    if @in_hand.is_placing {
      workings.make(:place(square))
    } else if @grid.struck.has(square) {
      workings.make(:clear(square))
    } else {
      workings.make(:cross_out([square]))
    }
  }

  <section
    id={ids.worksheet}
    class="sheet worksheet"
    data-leaves={on_leaves([:grid])}
    tabindex="-1"
    aria-label="Your worksheet"
  >
    <header>
      <h2>"Your worksheet"</h2>
      if leaves.has(:grid) { <Tools is_placing={edit @in_hand.is_placing}/> }
      // A button that's really disabled would drop the focus.
      <button
        data-leaves={on_leaves([:grid, :pins])}
        aria-disabled={not workings.can_undo}
        on.click={workings.undo()}
      >
        <Icon name={icons.undo_2}/>"Undo"
      </button>
      <button data-leaves={on_leaves([:grid, :pins])} on.click={workings.make(:wipe)}>
        <Icon name={icons.eraser}/>"Wipe"
      </button>
    </header>
    if leaves.has(:grid) {
      <div class="figuring">
        <PencilGrid poses={poses} grid={@grid} ringed={ringed} on.press={press(value)}/>
        children()
      </div>
    }
    if leaves.has(:pins) {
      if leaves.size > 1 { <h2 class="ruled">"Your pins"</h2> }
      <Pinboard
        poses={poses}
        pins={workings.sheet.pins_among(poses)}
        order={order}
        draft={edit @in_hand.draft_pin}
        on.change={workings.make(value)}
      />
    }
  </section>
}

view Tools(edit is_placing: Bool) {
  <div class="tools" role="group" aria-label="What a press on a square does">
    <button aria-pressed={not @is_placing} on.click={@is_placing = false}>
      <Icon name={icons.x}/>"Cross out"
    </button>
    <button aria-pressed={@is_placing} on.click={@is_placing = true}>
      <Icon name={icons.diamond}/>"Place"
    </button>
  </div>
}
