// The paperwork that comes with a bill.
import ../art/cameos { Cameo }
import ../art/folds { Patch }
import ../art/marks { Marks }
import ../rules/bills { Bill }
import ../rules/poses { Pose, trapeze }
import ../rules/shirt { Cloth }
import ../rules/testimony { Statement }
import ./ids
import ./leaves { on_leaves }

pub view Papers(bill: Bill, jottings: Text, on.jot: Text) {
  // It takes the focus, so that the keys can scroll it.
  <section
    id={ids.papers}
    class="sheet papers"
    data-leaves={on_leaves([:memo])}
    aria-label="Memo, statements and notes"
    tabindex="0"
  >
    <h2>"Memo from the Company"</h2>
    <p>{bill.memo}</p>
    if bill.case.statements.is_empty() {
      <h2 class="ruled">"How to read a shirt"</h2>
      <Laws poses={bill.case.poses}/>
    } else {
      <h2 class="ruled">"Sworn statements"</h2>
      for index, statement in bill.case.statements key index { <Testimony statement={statement}/> }
    }
    <textarea
      aria-label="Your notes"
      placeholder="Your notes…"
      rows="1"
      spellcheck="false"
      value={jottings}
      on.input={on.jot(value)}
    ></textarea>
  </section>
}

view Testimony(statement: Statement) {
  <div class="testimony">
    <Cameo witness={statement.witness}/>
    <div>
      <p><b>"{statement.witness.title}: "</b><q>{statement.words()}</q></p>
      <p class="meaning">{statement.meaning()}</p>
    </div>
  </div>
}

// The laws of the cloth that matter for these poses.
pub view Laws(poses: [Pose]) {
  <ul class="laws">
    <Law before={Cloth { creases: [:teapot] }} after={Cloth { creases: [:teapot, :magistrate] }}>
      "A newer crease cuts across an older one."
    </Law>
    <Law before={Cloth { creases: [:teapot, :magistrate] }} after={Cloth {}}>
      "Ironing wipes a panel clean."
    </Law>
    if poses.any(pose => pose.scorches) {
      <Law before={Cloth { scorch: 3 }} after={Cloth { scorch: 4 }}>
        "Each pose cools the iron by one shade."
      </Law>
    }
    if poses.has(trapeze) {
      <Law before={Cloth { scorch: 3 }} after={Cloth { scorch: 6 }}>
        "The Bat, on the trapeze, cools it by three."
      </Law>
    }
  </ul>
}

view Law(before: Cloth, after: Cloth, children: view()) {
  <li>
    <svg viewBox="-72 -22 144 44" aria-hidden="true">
      <Sample cloth={before} x={-41}/>
      <path class="arrow" d="M-6 -2 H0 V-6 L7 0 L0 6 V2 H-6Z"/>
      <Sample cloth={after} x={41}/>
    </svg>
    <span>children()</span>
  </li>
}

view Sample(cloth: Cloth, x: Int) {
  <g transform="translate({x} 0)">
    <rect x="-30" y="-21" width="60" height="42"/>
    <Marks cloth={cloth} panel={:front} patch={Patch(56, 38)}/>
  </g>
}
