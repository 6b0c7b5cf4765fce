// The rules in full, and a plate for each pose on the bill.
import ../art/man { Costume, Man }
import ../art/stance { Stance }
import ../rules/poses { Pose }
import ../rules/shirt { Shirt }
import ./papers { Laws }
import ./patter { boast_of }
import ./theory { Effects, Plate }

pub view Handbook(poses: [Pose]) {
  <div class="handbook">
    <section class="duties">
      <div>
        <p>
          "He began in a fresh shirt, and did each pose on the bill once. A pose irons one panel, "
          "and always puts the same creases in three others. Exactly one order fits what you are shown."
        </p>
        <p>
          "Be right at the first performance, without the clerk, for a gold seal. "
          "Up to two wrong theories or words from the clerk earn silver, and more earn bronze. "
          "The same theory or word only counts once."
        </p>
        <p>
          "To move a card, drag it, or tap its handle and then its new place. With a keyboard, "
          "press Space on the handle, use the arrows, and press Space again."
        </p>
      </div>
      <Laws poses={Pose.all}/>
    </section>
    for pose in poses { <Entry pose={pose}/> }
  </div>
}

view Entry(pose: Pose) {
  <section class="entry">
    <Plate pose={pose}/>
    <div class="caption">
      <h3>"The {pose.title}"</h3>
      <p class="boast">{boast_of(pose)}</p>
      <Effects pose={pose}/>
    </div>
    <Aftermath pose={pose} facing={1} label="Afterwards"/>
    <Aftermath pose={pose} facing={-1} label="From behind"/>
  </section>
}

// What the pose does to a fresh shirt, with a ring around the panel that it irons.
view Aftermath(pose: Pose, facing: F64, label: Str) {
  <figure>
    <svg viewBox="-244 -410 488 420" aria-hidden="true">
      <Man
        stance={Stance { facing }}
        costume={Costume { shirt: Shirt([pose]), ringed: [pose.irons] }}
      />
    </svg>
    <figcaption>{label}</figcaption>
  </figure>
}
