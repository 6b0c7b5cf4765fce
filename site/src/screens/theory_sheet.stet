// The sheet that the cards lie on, with the two buttons that put the theory to the test.
import icons { Icon }
import ../rules/case { Case }
import ../rules/clues { Remark }
import ../rules/ledger { Seal }
import ./ids
import ./parts { Rosette }
import ./report { ReportButton }

// The children are the cards.
pub view TheorySheet(
  case: Case,
  seal: Seal?,
  remark: Remark?,
  on.ask,
  on.perform,
  children: view(),
) {
  <section id={ids.theory} class="sheet theory" tabindex="-1">
    <header>
      <h2>"Your theory"</h2>
      if seal is some(earned) {
        <Rosette seal={earned}/>
        <ReportButton case={case}/>
      }
      <Prompt clerk_says={remark?.words(case.poses)}/>
      <button data-puts-down on.click={on.ask()}>
        <Icon name={icons.lightbulb}/>"Ask the clerk"
      </button>
      <button id={ids.perform} class="primary" data-puts-down on.click={on.perform()}>
        <Icon name={icons.play}/>"Have him perform it"
      </button>
    </header>
    <div id={ids.cards}>children()</div>
  </section>
}

view Prompt(clerk_says: Text?) {
  <div class="prompt" role="status">
    if clerk_says is some(words) {
      <p class="clerk"><b>"The clerk coughs. "</b><q>{words}</q></p>
    } else {
      <p class="instruction">
        "Drag the poses into the order in which he did them, first to last. "
        "Right first time, without the clerk, earns gold."
      </p>
    }
  </div>
}
