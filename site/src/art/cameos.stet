// The witnesses' portraits.
import ../rules/testimony { Witness }

pub view Cameo(witness: Witness) {
  <svg class="cameo" viewBox="-30 -30 60 60" aria-hidden="true">
    match witness {
      :strongman => <Strongman/>
      :knife_thrower => <KnifeThrower/>
      :fortune_teller => <FortuneTeller/>
      :clown => <Clown/>
      :lion_tamer => <LionTamer/>
    }
  </svg>
}

view Head(is_painted: Bool = false) {
  <ellipse class="skin" class.white={is_painted} cy="-2" rx="13" ry="16"/>
  <path class="eyes" d="M-5 -5 h0 M5 -5 h0"/>
}

view Strongman() {
  <path class="skin" d="M-34 32 Q-36 6 -13 4 H13 Q36 6 34 32Z"/>
  <path class="gold" d="M-22 7 L-14 5 L20 32 H-18Z"/>
  <Head/>
  <path d="M0 1 Q-12 0 -15 9 Q-6 8 0 5 Q6 8 15 9 Q12 0 0 1Z M-9 -10 H9"/>
}

view KnifeThrower() {
  <path class="red" d="M-22 32 Q-20 14 0 14 Q20 14 22 32Z"/>
  <path d="M-17 10 Q-22 -23 0 -23 Q22 -23 17 10Z"/>
  <Head/>
  <path d="M-13 -11 Q0 -26 13 -11Z M1 -7 H10 Q10 0 5.5 0 Q1 0 1 -7 M-4 -11 L13 -2 M-3 7 H3"/>
  <path class="white" d="M-22 14 V-4 L-19 -13 L-16 -4 V14Z M-25 14 H-13 M-19 14 V24"/>
}

view FortuneTeller() {
  <path class="navy" d="M-24 32 Q-20 12 0 12 Q20 12 24 32Z"/>
  for x in [-15, 15] { <circle class="gold" cx={x} cy="5" r="4"/> }
  <Head/>
  <path class="red" d="M-14 -3 Q-23 -26 0 -26 Q23 -26 14 -3 L0 -13Z M-4 6 Q0 10 4 6Z"/>
  <circle class="gold" cy="-17" r="3.5"/>
  <circle class="white" cy="27" r="9"/>
}

view Clown() {
  for x in [-16, 16] { <circle class="red" cx={x} cy="-7" r="8"/> }
  <path class="gold" d="M0 8 L-24 14 L-15 19 L-16 28 L-5 24 L0 31 L5 24 L16 28 L15 19 L24 14Z"/>
  <Head is_painted/>
  <path class="navy" d="M-9 -15 L2 -32 L9 -14Z"/>
  <circle class="red" cy="1" r="3.5"/>
  <path class="red" d="M-6 10 Q0 4 6 10Z"/>
}

// His head is in the lion.
view LionTamer() {
  <circle class="mane" cy="-4" r="22"/>
  <circle class="gold" cy="-4" r="17"/>
  <path class="eyes" d="M-7 -12 h0 M7 -12 h0"/>
  <path d="M-3 -8 H3 L0 -4Z M-11 4 Q0 -6 11 4 Q11 15 0 15 Q-11 15 -11 4Z"/>
  <path class="skin" d="M-4 2 H4 V16 H-4Z"/>
  <path class="red" d="M-20 32 Q-20 14 0 14 Q20 14 20 32Z"/>
  <path class="gold" d="M-7 19 H7 V22 H-7Z M-7 25 H7 V28 H-7Z"/>
}
