// What the assessor finds once the two shirts can be compared.
import widgets/tabs
import ../art/swatch { Swatch, describe }
import ../rules/bills { season }
import ../rules/case { Case }
import ../rules/ledger { Docket }
import ../rules/poses { Panel }
import ../rules/shirt { Cloth, Shirt }
import ./inspection { Gaze }
import ./parts { Rosette }
import ./report { ReportButton }

pub view Settlement(case: Case, docket: Docket, on.leave) {
  <div class="settlement">
    <h2 id="verdict" class="stamp upheld" tabindex="-1">"Claim settled"</h2>
    <p>"The shirts agree in every crease. The Company will pay for one of them."</p>
    if docket.seal() is some(seal) {
      <Rosette seal={seal}/>
      <h3>{seal.praise}</h3>
      <p class="tally">
        "{docket.wrong_theories.with_noun("wrong theory", "wrong theories")} and "
        "{docket.hints.with_noun("word", "words")} from the clerk."
      </p>
    }
    if docket.bill == season.size {
      <p><b>"That ends the season. He has announced a tour."</b></p>
    }
  </div>
  <a class="button primary" href="?bill={docket.bill + 1}">"On to the next bill"</a>

  // The verdict is read aloud, but the whole report mustn't be as it opens.
  <div class="afterwards" aria-live="off">
    <button on.click={on.leave()}>"Look again"</button>
    <ReportButton case={case}/>
  </div>
}

pub view Discrepancies(panels: [Panel], evidence: Shirt, performed: Shirt, edit gaze: Gaze) {
  live panel = if panels.has(@gaze.panel) { @gaze.panel } else { panels[0] }

  <h2 id="verdict" class="stamp" tabindex="-1">"Not the same shirt"</h2>
  <p class="count">"They differ in {panels.size.with_noun("place", "places")}:"</p>
  <tabs.Tabs
    id="differences"
    class="panel-tabs"
    aria-label="Where the shirts differ"
    items={panels}
    selected={@panel}
    on.select={@gaze.look_at(value)}
  >
    view label(tab) { {tab.label} }
  </tabs.Tabs>
  <tabs.Panel id="differences" class="comparison">
    <Exhibit title="Evidence" cloth={evidence.cloth(@panel)} panel={@panel}/>
    <Exhibit title="Yours" cloth={performed.cloth(@panel)} panel={@panel}/>
  </tabs.Panel>
}

view Exhibit(title: Str, cloth: Cloth, panel: Panel) {
  <figure>
    <Swatch cloth={cloth} panel={panel}/>
    <figcaption><b>{title}</b><span>{describe(cloth)}</span></figcaption>
  </figure>
}
