// The performer's quips, which are very brief.
import ../rules/ledger { Docket }
import ../rules/poses { Panel, Pose }

pub table quip_on(panel: Panel) -> Str {
  :collar         => "Mind the chin."
  :left_shoulder  => "My left."
  :right_shoulder => "It clicks."
  :left_cuff      => "Still warm."
  :right_cuff     => "Take your time."
  :front          => "It was my father's."
  :paunch         => "That is muscle."
  :yoke           => "I have never seen it."
  :back           => "Is it bad?"
  :tail           => "Be brief."
}

pub table quip_during(pose: Pose) -> Str {
  :owl        => "Hoo."
  :teapot     => "Milk?"
  :pretzel    => "Ah."
  :archer     => "Hold."
  :flamingo   => "Balance."
  :limbo      => "Ceiling."
  :magistrate => "Order."
  :scorpion   => "Hup."
  :concertina => "Wheeze."
  :bat        => "Draughty."
}

const denials: List<Text> = ["No.", "Not my shirt.", "I would remember.", "Amateur work.", "Hm."]
const admissions: List<Text> = ["Yes.", "That is how.", "I regret nothing.", "Ta-da.", "Quite."]

// The docket only stirs the choice, so its sum may wrap.
pub fn closing_quip(is_right: Bool, docket: Docket) -> Text {
  claim never panics

  quips = if is_right { admissions } else { denials }
  quips[(docket.bill +% docket.wrong_theories).floor_mod(quips.size)]
}

// The management is less brief.
pub table boast_of(pose: Pose) -> Str {
  :owl        => "The head entirely inverted! Physicians are asked not to intervene!"
  :teapot     => "Short! Stout! Never once tipped over!"
  :pretzel    => "Untied nightly by two sailors!"
  :archer     => "The longest wrist in the Empire!"
  :flamingo   => "Half the usual number of legs!"
  :limbo      => "He is his own ironing board!"
  :magistrate => "There is no chair! There has never been a chair!"
  :scorpion   => "Done with the foot! Banned in Belgium!"
  :concertina => "Folds to two feet six, in the key of G!"
  :bat        => "Forty feet up, for no reason!"
}
