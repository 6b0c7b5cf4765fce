// The leaflet that shows all ten panels side by side.
import icons { Icon }
import ../art/swatch { CoveredSwatch, Swatch, describe }
import ../rules/case { Case }
import ../rules/poses { Panel }
import ../rules/shirt { Cloth }
import ../rules/spread { Piece, spread_out }
import ./leaflet { Leaflet, opener }

pub view LayFlatButton(case: Case, on.choose: Panel) {
  live leaflet = opener("lay-flat")

  <button id="lay-flat" class="lay-flat" on.click={@leaflet.open()}>
    <Icon name={icons.layout_grid}/>"Lay it out flat"
  </button>
  if @leaflet.is_open {
    <Leaflet title="The shirt, laid flat" is_broad={true} on.close={@leaflet.close()}>
      <FlatShirt
        case={case}
        on.choose={
          on.choose(value)
          @leaflet.close()
        }
      />
    </Leaflet>
  }
}

view FlatShirt(case: Case, on.choose: Panel) {
  live spread = spread_out(case)

  <p class="totals">
    "{counted(@spread.creases, "crease", "creases")} and "
    "{counted(@spread.scorches, "scorch", "scorches")}"
    if case.has_waistcoat { " outside the waistcoat" }
  </p>
  <ol class="spread">
    for piece in @spread.pieces key piece.panel {
      <li><Tile piece={piece} on.choose={on.choose(piece.panel)}/></li>
    }
  </ol>
}

view Tile(piece: Piece, on.choose) {
  <button class="plain tile" on.click={on.choose()}>
    <b>{piece.panel.label}</b>

    // The words below say all that the picture does.
    <span aria-hidden="true">
      if piece.cloth is some(cloth) {
        <Swatch cloth={cloth} panel={piece.panel}/>
      } else {
        <CoveredSwatch/>
      }
    </span>
    <span class="words">{marks_in_words(piece)}</span>
  </button>
}

fn marks_in_words(piece: Piece) -> Text {
  cloth = piece.cloth else return "Under the waistcoat."
  if cloth == Cloth {} { "No marks." } else { describe(cloth) }
}

fn counted(count: Int, one: Str, many: Str) -> Text {
  if count == 0 { "no {many}" } else { count.with_noun(one, many) }
}
