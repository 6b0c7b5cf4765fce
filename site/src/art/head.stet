// He has the one expression.
pub view Face() {
  <Skull/>
  <path
    class="hair"
    d="M0 -40 C-22 -42 -34 -26 -30 0 L-25 -14 Q-8 -16 0 -32 Q8 -16 25 -14 L30 0 C34 -26 22 -42 0 -40Z"
  />
  for side in [-1, 1] {
    <g transform="scale({side} 1)">
      <circle class="cheek" cx="19" cy="9" r="6"/>
      <path class="eye" d="M5 -5 H20 Q19 2 12.5 2 Q6 2 5 -5Z"/>
      <path class="hair" d="M10 -5 a2.6 3.6 0 0 0 5.2 0Z"/>
      <path class="line" d="M5 -11 H21"/>
      <path class="hair" d="M0 13 Q10 9 19 16 Q30 22 35 9 Q39 27 20 24 Q8 23 0 17Z"/>
    </g>
  }
  <path class="line" d="M-1 -3 L-5 9 Q0 12 5 9 M-6 28 H6"/>
}

pub view BackOfHead() {
  <path class="hair" d="M-35 9 Q-39 27 -20 24 H20 Q39 27 35 9 Q30 22 19 16 H-19 Q-30 22 -35 9Z"/>
  <Skull/>
  <path class="hair" d="M0 -40 C-30 -42 -36 -14 -27 14 Q0 30 27 14 C36 -14 30 -42 0 -40Z"/>
  <ellipse class="skin" cy="-16" rx="11" ry="10"/>
}

view Skull() {
  <ellipse class="skin" cy="1" rx="36" ry="9"/>
  <path
    class="skin"
    d="M0 -39 C-36 -39 -32 0 -28 16 Q-22 39 0 39 Q22 39 28 16 C32 0 36 -39 0 -39Z"
  />
}
