// He performs the theory in a fresh shirt, beside the evidence. The waistcoat is off for this.
import ../art/man { Costume, Man }
import ../art/ring { Ring }
import ../art/routine { running_time, scene_at }
import ../rules/case { Case }
import ../rules/ledger { Docket }
import ../rules/poses { Pose }
import ../rules/shirt { Shirt }
import ./inspection { Gaze, Standing, TurnButton }
import ./parts { Stage, next_tick, prefers_stillness }
import ./patter { boast_of, closing_quip, quip_during }
import ./theory { Card }
import ./verdict { Discrepancies, Settlement }

pub view Performance(case: Case, theory: [Pose], docket: Docket, on.leave) {
  var time = 0.0
  var gaze = Gaze()
  var holds_still = prefers_stillness()

  live scene = scene_at(theory, @time, holds_still: @holds_still)
  live current_place = @scene.place
  live done = @scene.done
  live is_over = @time >= running_time(theory)
  live differences = case.differences(theory)
  live ringed = @differences.filter(_ => @is_over)
  live costume = Costume { shirt: Shirt(theory[..@done]), ringed: @ringed }
  live quip: Text = if @is_over {
    closing_quip(@differences.is_empty(), docket)
  } else if theory.get(@current_place) is some(pose) and @done > @current_place {
    quip_during(pose)
  } else {
    ""
  }

  task play {
    run while not @is_over

    Window.scroll_into_view("performer")
    var last_frame = await Window.next_frame()
    loop { advance(await next_tick(edit last_frame)) }
  }

  fn advance(milliseconds: F64) {
    @time = min(@time + milliseconds, running_time(theory))
    if @is_over { give_verdict() }
  }

  // Both men end up in view, and turned so that a difference shows. No button gets the focus, or a
  // key that was meant for Skip would press it.
  fn give_verdict() {
    if @differences.first() is some(panel) { @gaze.look_at(panel) }
    Window.focus("verdict")
    Window.scroll_into_view("performer")
  }

  <main class="performance">
    <Stage class="evidence" quip="">
      <Standing costume={Costume { shirt: case.evidence(), ringed: @ringed }} gaze={edit @gaze}/>
      <h2 class="placard">"The evidence"</h2>
      <TurnButton gaze={edit @gaze}/>
    </Stage>
    <Stage id="performer" quip={@quip}>
      if @is_over {
        <Standing costume={@costume} gaze={edit @gaze}/>
      } else {
        <Ring label="He performs your theory">
          <Man stance={@scene.stance} costume={@costume}/>
        </Ring>
      }
      <h2 class="placard">"Your theory"</h2>
    </Stage>
    <section class="sheet outcome" aria-live="polite">
      if not @is_over {
        <Announcement pose={theory.get(@current_place)}/>
        <button class="skip" autofocus on.click={advance(running_time(theory))}>
          "Skip to the end"
        </button>
      } else if @differences.is_empty() {
        <Settlement case={case} docket={docket} on.leave={on.leave()}/>
      } else {
        <Discrepancies
          panels={@differences}
          evidence={case.evidence()}
          performed={@costume.shirt}
          gaze={edit @gaze}
        />
        <button class="primary" on.click={on.leave()}>"Think again"</button>
      }
    </section>
    <section class="sheet running-order" aria-label="The running order">
      <ul class="cards" style.--count="{theory.size}">
        for place, pose in theory key pose {
          <li
            aria-current={if place == @current_place { "step" }}
            class.waiting={place > @current_place}
          >
            <Card pose={pose} place={place}/>
          </li>
        }
      </ul>
    </section>
  </main>
}

view Announcement(pose: Pose?) {
  <div class="announcement">
    <p>"Ladies and gentlemen,"</p>
    if pose is some(feat) {
      <h3>"The {feat.title}"</h3>
      <p>{boast_of(feat)}</p>
    } else {
      <h3>"The shirt"</h3>
      <p>"Kindly remain seated!"</p>
    }
  </div>
}
