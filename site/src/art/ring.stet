import ./geometry { Frame, Point }

// A sunburst around the origin, wide enough to fill any frame that it's put in.
pub const rays: Text = List.filled_by(18, ray).join(" ")

fn ray(index: Size) -> Text {
  along = Frame { origin: Point(0, 0), angle: F64(index) * 20.0 }
  "M0 0 L{along.point(1400, -122).svg()} L{along.point(1400, 122).svg()}Z"
}

// The circus ring, which fills its box. What's in it is always shown whole.
pub view Ring(label: Str, children: view()) {
  <svg class="circus-ring" viewBox="-250 -450 500 492" role="img" aria-label={label}>
    <path class="rays" transform="translate(0 -220)" d={rays}/>
    <circle class="halo" cy="-220" r="178"/>
    <path class="curb" d="M-1400 -44 H1400"/>
    <path class="curb-stars" d="M-1400 -44 H1400"/>
    <rect class="sawdust" x="-1400" y="-30" width="2800" height="600"/>
    <ellipse class="spotlight" cy="2" rx="205" ry="22"/>
    children()
  </svg>
}
