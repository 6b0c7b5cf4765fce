// His remarks, which are very brief.
import ../rules/poses { Panel }

pub table remark_on(panel: Panel) -> Str {
  :collar         => "Mind the chin."
  :left_shoulder  => "My left."
  :right_shoulder => "It clicks."
  :left_cuff      => "Still warm."
  :right_cuff     => "Take your time."
  :front          => "It was my father's."
  :paunch         => "That is muscle."
  :yoke           => "I have never seen it."
  :back           => "Is it bad?"
  :tail           => "Be brief."
}
