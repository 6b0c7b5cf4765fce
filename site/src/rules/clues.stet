// A clue is something seen on the cloth or heard from a witness. The clerk can explain any of them.
import ./findings { Finding }
import ./links { Link }
import ./poses { Pose, trapeze }
import ./shirt { draught }
import ./testimony { Statement }

pub type Clue = seen(Finding) | heard(Statement)

pub fn Clue.link(self, poses: [Pose]) -> Link {
  match self {
    :seen(finding) => finding.link(poses)
    :heard(statement) => statement.link()
  }
}

pub fn Clue.explanation(self, poses: [Pose]) -> Text {
  match self {
    :seen(finding) => explain(finding, poses)
    :heard(statement) => "{statement.witness.title} was quite clear. {statement.meaning()}"
  }
}

// What the clerk says of a theory. The ledger saves these.
pub type Remark = approval | objection(Clue)

// He always has something to say.
pub type Remarks = List<Remark> where it.size > 0

pub fn Remark.words(self, poses: [Pose]) -> Text {
  match self {
    :approval => "I can find nothing against it."
    :objection(clue) => clue.explanation(poses)
  }
}

fn explain(finding: Finding, poses: [Pose]) -> Text {
  (panel, ironing) = (finding.panel.label, finding.panel.ironed_by().title)
  match finding.mark {
    :crossing(older, newer) => "On the {panel}, the {newer.title}'s crease cuts across the "
      + "{older.title}'s. So the {older.title} came before the {newer.title}."
    :survived(pose) => "The {ironing} irons the {panel}, and yet the {pose.title}'s crease is "
      + "still there. So the {ironing} came before the {pose.title}."
    :wiped(pose) => "The {pose.title} always creases the {panel}, but that crease has been "
      + "ironed out. So the {pose.title} came before the {ironing}."
    :scorch(shade) => "The scorch on the {panel} is shade {shade + 1}. "
      + "So the {ironing} was {places_for(shade, poses)}."
  }
}

fn places_for(shade: Int, poses: [Pose]) -> Text {
  if not poses.has(trapeze) { return "pose {shade + 1}" }

  var choices = List<Text>()
  if shade + 1 < poses.size { choices.push("pose {shade + 1}, before the {trapeze.title}") }
  if shade > draught {
    choices.push("pose {shade + 1 - draught}, after the {trapeze.title}")
  }

  choices.join(", or else ")
}
