// The shirt laid out flat, with its busiest panels first. It tells no more than the glass does.
import ./case { Case }
import ./poses { Panel }
import ./shirt { Cloth }

// `cloth` is none if the waistcoat covers the panel.
pub data Piece { panel: Panel, cloth: Cloth? }

pub data Spread { pieces: List<Piece>, creases: Int, scorches: Int }

fn Piece.creases(self) -> Int { @cloth?.creases.size else 0 }

fn Piece.is_scorched(self) -> Bool { @cloth?.scorch is not none }

fn Piece.marks(self) -> Int {
  @creases() + if @is_scorched() { 1 } else { 0 }
}

spec fn marks_on_show(case: Case, panel: Panel) -> Int {
  cloth = case.evidence().cloth(panel)
  if case.hides(panel) {
    0
  } else {
    cloth.creases.size + if cloth.scorch is none { 0 } else { 1 }
  }
}

pub fn spread_out(case: Case) -> Spread {
  // Each panel is there once, with its own cloth unless it's covered.
  claim result.pieces.size == Panel.all.size
  claim every panel: Panel { result.pieces.any(piece => piece.panel == panel) }
  claim every piece in result.pieces {
    piece.cloth == if case.hides(piece.panel) { none } else { case.evidence().cloth(piece.panel) }
  }

  // They go from most marks to fewest, and ties keep the order of the glass's tabs.
  claim every place in 1..result.pieces.size {
    (first, next) = (result.pieces[place - 1].panel, result.pieces[place].panel)
    marks_on_show(case, first) > marks_on_show(case, next)
      or (marks_on_show(case, first) == marks_on_show(case, next) and Int(first) < Int(next))
  }

  claim result.creases == Panel.all.sum(panel => {
    if case.hides(panel) { 0 } else { case.evidence().cloth(panel).creases.size }
  })

  claim result.scorches == Panel.all.count(panel => {
    not case.hides(panel) and case.evidence().cloth(panel).scorch is not none
  })

  shirt = case.evidence()
  pieces = Panel.all.map(panel => {
    Piece { panel, cloth: if case.hides(panel) { none } else { shirt.cloth(panel) } }
  })

  Spread {
    pieces: pieces.sorted_by(piece => (-piece.marks(), Int(piece.panel))),
    creases: pieces.sum(piece => piece.creases()),
    scorches: pieces.count(piece => piece.is_scorched()),
  }
}

// Nothing under the waistcoat can be learned from it, even by the order or the totals.
pub proof fn the_waistcoat_keeps_its_secrets(case: Case, other: Case) {
  require case.has_waistcoat and other.has_waistcoat
  require every panel: Panel {
    panel is :front | :paunch | :back
      or case.evidence().cloth(panel) == other.evidence().cloth(panel)
  }

  claim spread_out(case) == spread_out(other)
}
