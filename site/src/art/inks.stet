// The colors that carry meaning. The rest are in the style sheets.
import ../rules/poses { Pose }

// The assessor chalks each pose's creases in a color of its own.
pub table chalk(pose: Pose) -> Literal {
  :owl        => "#9a62c9"
  :teapot     => "#3d8fdc"
  :pretzel    => "#ea7a22"
  :archer     => "#2f9450"
  :flamingo   => "#f57fb4"
  :limbo      => "#35cbd0"
  :magistrate => "#d6303a"
  :scorpion   => "#f4d021"
  :concertina => "#a5cc35"
  :bat        => "#55566b"
}

// From the hottest iron to the coolest. Eight poses and a trapeze reach the last of them.
pub table Shade | title: Str | color: Literal {
  charcoal      | "Charcoal" | "#1c1412"
  treacle       | "Treacle"  | "#401f12"
  mahogany      | "Mahogany" | "#652c12"
  gravy         | "Gravy"    | "#834218"
  kipper        | "Kipper"   | "#a25a1d"
  toast         | "Toast"    | "#bc782c"
  ginger        | "Ginger"   | "#d19745"
  biscuit       | "Biscuit"  | "#e0b46a"
  custard       | "Custard"  | "#ebcf8f"
  rumour        | "Rumour"   | "#f2e3b8"
}
