// The origin is in the middle of its body, and its handle is above that.
pub view Iron() {
  <path class="steam" d="M30 -8 q7 -7 1 -14 t1 -14 M41 0 q7 -7 1 -14 t1 -14"/>
  <path class="handle" d="M-18 -4 Q-24 -23 -8 -23 H4 Q14 -23 12 -4"/>
  <path class="metal" d="M-26 -7 H8 Q26 -5 34 13 H-29Z"/>
  <path class="shine" d="M-19 0 H8"/>
  <path class="brass" d="M-30 13 H35 V18 H-30Z"/>
}

// `drop` goes from 0, out of sight, to 1, where the bar is behind his knees.
pub view Trapeze(drop: F64) {
  <g class="trapeze" transform="translate(0 {-700.0 + 320.0 * drop})">
    <path class="rope" d="M-92 0 V-400 M92 0 V-400"/>
    <rect class="brass" x="-104" y="-6" width="208" height="12" rx="6"/>
  </g>
}

// The origin is at his waist.
pub view Waistcoat(is_facing: Bool) {
  <g class="waistcoat">
    if is_facing {
      <path
        class="velvet"
        d="M-50 -102 L-36 -105 H36 L50 -102 Q46 -62 64 -50 L61 0 Q72 36 60 64 L22 82 L0 68 L-22 82 L-60 64 Q-72 36 -61 0 L-64 -50 Q-46 -62 -50 -102Z"
      />
      <path
        class="braid"
        d="M-34 -101 L0 -62 L34 -101 M0 -62 V64 M-50 22 H-24 M24 22 H50 M0 10 Q18 50 37 24"
      />
      for y in [-44, -18, 8, 34] { <circle class="brass" cy={y} r="5"/> }
    } else {
      <path
        class="velvet"
        d="M-62 -99 L-50 -102 L-48 -60 H48 L50 -102 L62 -99 L66 -60 L60 4 H-60 L-66 -60Z"
      />
      <path class="braid" d="M-58 -52 H58 M-56 -20 H56"/>
      <rect class="brass" x="-9" y="-27" width="18" height="14" rx="2"/>
    }
  </g>
}
