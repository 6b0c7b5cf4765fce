// Makes up cases from a seed. This only proposes them, and `Case.of` decides which are fair.
import random { Rng }
import ./case { Case, alphabetical, max_poses }
import ./poses { Pose }
import ./testimony { Statement, Witness }

// A case of this many poses, whose cards don't begin in the right order.
pub fn deal(seed: Int, size: Size, has_waistcoat: Bool) -> Case {
  require 3 <= size <= max_poses
  claim result.poses.size == size and not result.is_solved_by(result.poses)
  claim result.has_waistcoat == has_waistcoat and result.statements.is_empty() != has_waistcoat

  var rng = random.new(seed)
  loop {
    truth = rng.sample(Pose.all, size)
    bare = Case.of(truth) else continue
    if bare.poses == truth { continue }
    if not has_waistcoat { return bare }

    statements = Witness.all.filter_map(witness => question(witness, truth, edit rng))
    case = with_fewest(truth, statements) else continue
    if not case.statements.is_empty() { return case }
  }
}

// One of the true things that this witness could say.
fn question(witness: Witness, truth: [Pose], edit rng: Rng) -> Statement? {
  all = truth.flat_map(first => truth.map(second => Statement(witness, first, second)))
  true_ones = all.filter(statement => statement.link().holds_in(truth))
  if true_ones.is_empty() { return none }

  // Stet promises that `below` is the same in every release, and not that `choice` is.
  true_ones[rng.below(true_ones.size)]
}

// Puts him in the waistcoat, and sends home each witness that the case can do without.
fn with_fewest(truth: [Pose], statements: [Statement]) -> Case? {
  claim if result is some(case) {
    case.is_solved_by(truth) and case.has_waistcoat and case.poses == alphabetical(truth)
  }

  var case = try Case.of(truth, true, statements)
  for spare in statements {
    if Case.of(truth, true, case.statements.filter(other => other != spare)) is some(leaner) {
      case = leaner
    }
  }

  case
}
