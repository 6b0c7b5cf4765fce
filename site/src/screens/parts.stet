// Small pieces that several screens use.
import ../art/inks { chalk }
import ../rules/poses { Pose }

pub view PoseName(pose: Pose) {
  <span class="pose-name"><i style.background-color={chalk(pose)}></i>{pose.title}</span>
}

// A frame for the ring, with something that he says. Its children may be placed in its corners.
pub view Stage(remark: Str, children: view(), ...section) {
  <section class="stage" ...>
    children()
    if not remark.is_empty() { <p class="remark" key={remark}>{remark}</p> }
  </section>
}
