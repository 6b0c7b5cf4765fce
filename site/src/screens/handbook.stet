// The rules in full, and a plate for each pose on the bill.
import ../art/man { Costume, Man }
import ../art/stance { Stance }
import ../rules/poses { Pose }
import ../rules/shirt { Shirt }
import ./papers { Laws }
import ./patter { boast_of }
import ./theory { Effects, Plate }

pub view Handbook(poses: [Pose]) {
  <div class="handbook">
    <section class="duties">
      <div>
        <p>
          "He began in a fresh shirt, and did each pose on the bill once. A pose irons one panel, "
          "and always puts the same creases in three others. Exactly one order fits what you are shown."
        </p>
        <p>
          "Be right at the first performance, without the clerk, for a gold seal. "
          "Up to two wrong theories or words from the clerk earn silver, and more earn bronze. "
          "The same theory or word only counts once."
        </p>
        <p>
          <b>"Lay it out flat"</b>
          ", by the glass, shows all ten panels side by side, from most marks to fewest. Choose one "
          "to put it under the glass. Looking is free, but the waistcoat stays on."
        </p>
        <p>
          "To move a card, drag it, or tap its handle and then its new place. With a keyboard, "
          "press Space on the handle, use the arrows, and press Space again."
        </p>
      </div>
      <Laws poses={Pose.all}/>
    </section>
    <Method/>
    for pose in poses { <Entry pose={pose}/> }
  </div>
}

view Method() {
  <section class="method">
    <div>
      <h3>"The worksheet"</h3>
      <p>
        "The grid has a row for each pose and a column for each place. Press a square to cross it "
        "out, and again to clear it. Choose " <b>"Place"</b>
        " first, and a press clears that square and crosses out the rest of its row and column. "
        "With a keyboard, the arrows move about the grid, and Space presses a square."
      </p>
      <p>
        "A pin records that one pose came before another, and replaces its reverse. It crosses out "
        "nothing, and the clerk ignores it. You are warned of each pin that the cards break, and "
        "each card that lies on a crossed-out square. Warnings are free, and go by your marks, "
        "right or wrong."
      </p>
      <p>
        <b>"Wipe"</b> " clears the grid and the pins. " <b>"Undo"</b>
        " takes back this tab's changes one at a time, until you leave the bill or reload. "
        "On a phone, the bar along the bottom takes you about the bill."
      </p>
    </div>
    <div>
      <h3>"The clerk's steps"</h3>
      <p>
        <b>"Show me a step"</b>
        " asks the clerk about your grid. If you have crossed out a true square, he "
        "names it, and Accept clears it. Otherwise he gives one reason and rings what it rules out, "
        "and Accept crosses that out. When only the right order is left, he says so."
      </p>
      <p>
        "A reason is a clue, or else bookkeeping: a pose has one place left, or a place one pose. "
        "Each mistake, each clue, bookkeeping as a whole and being told that you have finished "
        "count once each, as a word from the clerk. A clue is paid for once, whichever button you "
        "heard it from, and he prefers what you have already heard."
      </p>
      <p>
        "Once a bill is settled, his report shows every step from a blank grid to the answer. "
        "It is free, and leaves your worksheet alone."
      </p>
    </div>
  </section>
}

view Entry(pose: Pose) {
  <section class="entry">
    <Plate pose={pose}/>
    <div class="caption">
      <h3>"The {pose.title}"</h3>
      <p class="boast">{boast_of(pose)}</p>
      <Effects pose={pose}/>
    </div>
    <Aftermath pose={pose} facing={1} label="Afterwards"/>
    <Aftermath pose={pose} facing={-1} label="From behind"/>
  </section>
}

// What the pose does to a fresh shirt, with a ring around the panel that it irons.
view Aftermath(pose: Pose, facing: F64, label: Str) {
  <figure>
    <svg viewBox="-244 -410 488 420" aria-hidden="true">
      <Man
        stance={Stance { facing }}
        costume={Costume { shirt: Shirt([pose]), ringed: [pose.irons] }}
      />
    </svg>
    <figcaption>{label}</figcaption>
  </figure>
}
