// Small pieces that several screens use.
import icons { Icon }
import ../art/inks { chalk }
import ../rules/ledger { Seal }
import ../rules/poses { Pose }

pub view PoseName(pose: Pose) {
  <span class="pose-name"><i style.background-color={chalk(pose)}></i>{pose.title}</span>
}

// Says that the cards go against the worksheet.
pub view Warning(children: view()) {
  <strong class="warning"><Icon name={icons.triangle_alert}/>children()</strong>
}

// A frame for the ring, with something that he says. Its children may be placed in its corners.
pub view Stage(quip: Str, children: view(), ...section) {
  <section class="stage" ...>
    children()
    if not quip.is_empty() { <p class="quip" key={quip}>{quip}</p> }
  </section>
}

pub view Rosette(seal: Seal) {
  <svg
    class="rosette seal-{seal.name}"
    viewBox="-30 -28 60 70"
    role="img"
    aria-label="{seal.name} seal"
  >
    <path
      class="ribbon"
      d="M-4 10 L-8 40 L-14 32 L-24 34 L-14 6Z M4 10 L8 40 L14 32 L24 34 L14 6Z"
    />
    <circle class="frill" r="21"/>
    <circle class="boss" r="17"/>
    <path
      class="emblem"
      d="M-10 7 L-9 -1 H3 Q10 0 12 7Z M-7 -1 Q-9 -8 -2 -8 Q5 -8 4 -1 H2 Q2 -6 -2 -6 Q-6 -6 -5 -1Z"
    />
  </svg>
}

pub fn prefers_stillness() -> Bool { Window.matches_media("(prefers-reduced-motion: reduce)") }

// Waits for the next frame, and returns the milliseconds since the last. A hidden tab gets no
// frames, so a long gap counts as a short one.
pub fn next_tick(edit last_frame: F64) -> F64 {
  now = await Window.next_frame()
  min(now - replace(edit last_frame, now), 250.0)
}
