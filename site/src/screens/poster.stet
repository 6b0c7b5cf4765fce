// The first screen.
import ../art/inks { Shade }
import ../art/man { Costume, Man }
import ../art/ring { Ring }
import ../art/routine { running_time, scene_at }
import ../art/woodtype { WoodType }
import ../office
import ../rules/poses { Panel, Pose }
import ../rules/shirt { Shirt }
import ./parts { Stage, next_tick, prefers_stillness }
import ./programme { Programme }

// No bill has all ten poses, so this gives nothing away.
const whole_act: List<Pose> = [
  :limbo, :owl, :magistrate, :archer, :teapot, :flamingo, :pretzel, :scorpion, :bat, :concertina,
]

// The act isn't a case, so nothing else keeps its scorches to the shades that have a color.
claim every done in 0..=whole_act.size {
  every panel: Panel {
    if Shirt(whole_act[..done]).cloth(panel).scorch is some(shade) { 0 <= shade < Shade.all.size }
  }
}

pub view Poster() {
  live next = office.ledger.first_unsettled()

  <main class="poster">
    <p class="presents">"Mangle & Daughters' Imperial Circus is obliged to present"</p>
    <h1>
      <svg viewBox="-520 -8 1040 250" role="img" aria-label="The Great Self-Ironing Man">
        <g class="pale" transform="scale(0.52)"><WoodType words="THE GREAT" radius={3000}/></g>
        <g transform="translate(0 66)"><WoodType words="SELF-IRONING MAN" radius={1500}/></g>
        for x in [-200, 200] {
          <path
            class="star"
            transform="translate({x} 40)"
            d="M0 -20L5 -6H19L8 3L12 17L0 9L-12 17L-8 3L-19 -6H-5Z"
          />
        }
      </svg>
    </h1>
    <div class="tableau">
      <ul class="boasts">
        <li>"He" <b>"irons"</b> "his own shirt"</li>
        <li>"while" <b>"still"</b> "inside it!"</li>
      </ul>
      <Rehearsal/>
      <ul class="boasts">
        <li>"Without a" <b>"net"</b> "or a board!"</li>
        <li>"Alas," <b>"fully"</b> "insured!"</li>
      </ul>
    </div>
    <p class="pitch">
      "It looks dreadful, and he has made a claim. You are the insurance assessor. "
      "Read the creases and scorches, and establish the order of events."
    </p>
    <a class="button primary" href="?bill={@next}">
      if @next == 1 { "Examine the claimant" } else { "Go on to bill {@next}" }
    </a>
    <section class="season">
      <h2>"The season's programme"</h2>
      <Programme/>
    </section>
  </main>
}

// He stands in the finished shirt for a while, and then does it all again.
view Rehearsal() {
  var time = running_time(whole_act)

  live scene = scene_at(whole_act, @time)
  live done = @scene.done
  live costume = Costume { shirt: Shirt(whole_act[..@done]) }
  live is_resting = @time >= running_time(whole_act)

  task rehearse {
    if prefers_stillness() { return }

    loop {
      await sleep(4s)
      @time = 0.0
      var last_frame = await Window.next_frame()
      while not @is_resting {
        elapsed = await next_tick(edit last_frame)
        @time += elapsed
      }
    }
  }

  <Stage class="vignette" quip={if @is_resting { "Good evening." } else { "" }}>
    <Ring label="A solemn man irons the shirt that he's wearing">
      <Man stance={@scene.stance} costume={@costume}/>
    </Ring>
  </Stage>
}
