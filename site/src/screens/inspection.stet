// The claimant stands still and is turned around, while one panel at a time goes under the glass.
import icons { Icon }
import widgets/tabs
import ../art/inks { Shade }
import ../art/man { Costume, Man }
import ../art/ring { Ring }
import ../art/stance { Stance }
import ../art/swatch { CoveredSwatch, Swatch }
import ../rules/case { Case }
import ../rules/poses { Panel, rumples }
import ./flat { LayFlatButton }
import ./ids
import ./parts { PoseName, Stage }
import ./patter { quip_on }

// Where the assessor is looking.
pub type Gaze { pub readonly panel: Panel, pub readonly is_behind: Bool }
  claim @panel.shows_from(@is_behind)

pub fn Gaze.new() -> Gaze { Gaze { panel: :right_cuff, is_behind: false } }

pub fn Gaze.look_at(edit self, panel: Panel) {
  claim @panel == panel

  @panel = panel
  if not panel.shows_from(@is_behind) { @is_behind = not @is_behind }
}

pub fn Gaze.turn(edit self) {
  claim @is_behind != old @is_behind

  @is_behind = not @is_behind
  @panel = match @panel {
    :front => :back
    :paunch => :tail
    :yoke | :back => :front
    :tail => :paunch
    else => @panel
  }
}

pub view Claimant(case: Case, edit gaze: Gaze) {
  live costume = Costume {
    shirt: case.evidence(),
    has_waistcoat: case.has_waistcoat,
    ringed: [@gaze.panel],
  }

  <Stage
    id={ids.claimant}
    class="claimant"
    tabindex="-1"
    aria-label="The claimant"
    quip={if case.hides(@gaze.panel) { "It stays on." } else { quip_on(@gaze.panel) }}
  >
    <Standing costume={@costume} gaze={edit @gaze}/>
    <TurnButton gaze={edit @gaze}/>
  </Stage>
}

// He stands in the ring, and a click on a panel looks at it.
pub view Standing(costume: Costume, edit gaze: Gaze) {
  <Ring label="His shirt, from {if @gaze.is_behind { "behind" } else { "in front" }}">
    <g class="turntable" key={@gaze.is_behind}>
      <Man
        stance={Stance { facing: if @gaze.is_behind { -1.0 } else { 1.0 } }}
        costume={costume}
        on.pick={@gaze.look_at(value)}
      />
    </g>
    <text class="hand" x={if @gaze.is_behind { -165 } else { 165 }} y="-78">
      "his left"
    </text>
    <text class="hand" x={if @gaze.is_behind { 165 } else { -165 }} y="-78">
      "his right"
    </text>
  </Ring>
}

pub view TurnButton(edit gaze: Gaze) {
  <button class="turn" on.click={@gaze.turn()}>
    <Icon name={icons.refresh_cw}/>"Turn him around"
  </button>
}

pub view Glass(case: Case, edit gaze: Gaze) {
  live panel = @gaze.panel
  live cloth = case.evidence().cloth(@panel)
  live rumplers = case.poses.filter(pose => rumples(pose, @panel))

  <section id={ids.glass} class="sheet glass" tabindex="-1">
    <header>
      <h2>"Under the glass"</h2>
      <LayFlatButton case={case} on.choose={@gaze.look_at(value)}/>
    </header>
    <tabs.Tabs
      id="panels"
      class="panel-tabs"
      aria-label="Parts of the shirt"
      items={Panel.all}
      selected={@panel}
      on.select={@gaze.look_at(value)}
    >
      view label(tab) { {tab.label} }
    </tabs.Tabs>
    <tabs.Panel id="panels" class="close-up">
      if case.hides(@panel) { <CoveredSwatch/> } else { <Swatch cloth={@cloth} panel={@panel}/> }
      <dl>
        <dt>"Pose that irons it"</dt>
        <dd>
          if case.poses.has(@panel.ironed_by()) {
            <PoseName pose={@panel.ironed_by()}/>
          } else {
            "no pose on this bill"
          }
        </dd>
        <dt>"Poses that crease it"</dt>
        <dd>
          for pose in @rumplers { <PoseName pose={pose}/> }
          if @rumplers.is_empty() { "no pose on this bill" }
        </dd>
      </dl>
      if not @rumplers.is_empty() {
        <p class="caveat">
          "Each creases it whenever he does that pose, whether or not the crease is still there."
        </p>
      }
      if case.poses.any(pose => pose.scorches) {
        <ScorchChart case={case} matched={if case.hides(@panel) { none } else { @cloth.scorch }}/>
      }
    </tabs.Panel>
  </section>
}

view ScorchChart(case: Case, matched: Int?) {
  <figure class="scorch-chart">
    <ol>
      for shade in 0..case.shades() {
        <li
          class.pale={shade > 4}
          aria-current={if matched == shade { "true" }}
          style.background-color={Shade.all[shade].color}
        >
          "{shade + 1}"
        </li>
      }
    </ol>
    <figcaption>
      if matched is some(shade) {
        "This scorch is " <b>"{Shade.all[shade].name}, shade {shade + 1}"</b> "."
      } else {
        "The scorch chart. The iron starts at shade 1."
      }
    </figcaption>
  </figure>
}
