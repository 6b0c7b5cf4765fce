// The colors that carry meaning. The rest are in the style sheets.
import ../rules/case { Case }
import ../rules/links { is_order_of }
import ../rules/poses { Panel, Pose }
import ../rules/shirt { cloth_after }

// The assessor chalks each pose's creases in a color of its own.
pub table chalk(pose: Pose) -> Literal {
  :owl        => "#9a62c9"
  :teapot     => "#3d8fdc"
  :pretzel    => "#ea7a22"
  :archer     => "#2f9450"
  :flamingo   => "#f57fb4"
  :limbo      => "#35cbd0"
  :magistrate => "#d6303a"
  :scorpion   => "#f4d021"
  :concertina => "#a5cc35"
  :bat        => "#55566b"
}

// From the hottest iron to the coolest. Eight poses and a trapeze reach the last of them.
pub table Shade | color: Literal {
  charcoal      | "#1c1412"
  treacle       | "#401f12"
  mahogany      | "#652c12"
  gravy         | "#834218"
  kipper        | "#a25a1d"
  toast         | "#bc782c"
  ginger        | "#d19745"
  biscuit       | "#e0b46a"
  custard       | "#ebcf8f"
  rumour        | "#f2e3b8"
}

// A case's chart has a color for each shade, and a shade for each scorch: those of the evidence,
// and those of any theory, however much of it he has performed.
pub proof fn every_scorch_can_be_drawn(case: Case, theory: [Pose], done: Size, panel: Panel) {
  claim case.shades() <= Shade.all.size
  claim if case.evidence().cloth(panel).scorch is some(shade) { 0 <= shade < case.shades() }
  claim if is_order_of(theory, case.poses) and done <= theory.size {
    if cloth_after(theory[..done], panel).scorch is some(shade) { 0 <= shade < case.shades() }
  }
}
