// The assessor's findings, each pinned up on a slip of paper.
import icons { Icon }
import ../rules/poses { Pose }
import ../rules/worksheet { Change, Pin }
import ./ids
import ./leaves { on_leaves }
import ./parts { Warning }

// `order` is how the cards lie, and `draft` is the pin that's being made.
pub view Pinboard(
  poses: [Pose],
  pins: [Pin],
  order: [Pose],
  edit draft: (Pose, Pose),
  on.change: Change,
) {
  live is_one_pose = @draft.0 == @draft.1

  fn pin_up() {
    if @is_one_pose { return }

    (first, second) = @draft
    on.change(:pin(Pin { first, second }))
    Window.scroll_into_view("pin-{first.name}-{second.name}")
  }

  <div
    id={ids.pinboard}
    class="pinboard"
    data-leaves={on_leaves([:pins])}
    role="group"
    aria-label="The pinboard"
    tabindex="-1"
  >
    <form on.submit={pin_up()}>
      <PoseChoice label="The earlier pose" poses={poses} pose={edit @draft.0}/>
      <i>"before"</i>
      <PoseChoice label="The later pose" poses={poses} pose={edit @draft.1}/>
      <button aria-disabled={@is_one_pose}><Icon name={icons.pin}/>"Pin it"</button>
    </form>
    if @is_one_pose {
      <p role="status">"Choose two different poses."</p>
    } else if pins.is_empty() {
      <p>"Pin up what you have found, and be warned when the cards go against it."</p>
    }
    // It takes the focus from a pin that's removed.
    <ul aria-label="Your pins" tabindex="-1">
      for pin in pins key pin {
        is_broken = pin.is_broken_by(order)
        <li id="pin-{pin.first.name}-{pin.second.name}" class.broken={is_broken}>
          <div>
            <span class="finding">
              <b>{pin.first.title}</b><i>" before "</i><b>{pin.second.title}</b>
            </span>
            if is_broken { <Warning>"The cards break this"</Warning> }
          </div>
          <button class="plain" aria-label="Remove {pin.words()}" on.click={on.change(:unpin(pin))}>
            <Icon name={icons.x}/>
          </button>
        </li>
      }
    </ul>
  </div>
}

view PoseChoice(label: Str, poses: [Pose], edit pose: Pose) {
  <select aria-label={label} value={edit @pose}>
    for choice in poses { <option value={choice.name}>{choice.title}</option> }
  </select>
}
