// The clerk's corner of the worksheet.
import icons { Icon }
import ../rules/poses { Pose }
import ../rules/steps { Step }
import ../rules/worksheet { Change }

pub view Tutor(poses: [Pose], step: Step?, is_settled: Bool, on.ask, on.accept: Change) {
  live change = step?.change()

  <div class="tutor">
    // To say whether the next step is a new one would be to say whether there's a mistake.
    <p id="price">
      if is_settled {
        "This bill is settled, so every step is free."
      } else {
        "A new step costs one word from the clerk, and so the gold. One you have heard is free."
      }
    </p>
    <button aria-describedby="price" on.click={on.ask()}>
      <Icon name={icons.footprints}/>"Show me a step"
    </button>
    <div class="lesson" class.waiting={step is none}>
      <p role="status">
        if step is some(shown) { <q>{shown.words(poses)}</q> }
      </p>
      if step is none { <p>"The clerk has his pencil ready."</p> }
    </div>
    // It stays, so that a second press can't land on the button that costs a word.
    <button
      class="accept"
      aria-disabled={@change is none}
      on.click={if @change is some(change) { on.accept(change) }}
    >
      <Icon name={icons.check}/>"Accept"
    </button>
  </div>
}
