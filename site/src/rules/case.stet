// A case is a ruined shirt, with what's known about it. The only way to make one is `Case.of`, so
// every case that the page can show keeps the claims below.
import ./clues { Clue, Remark, Remarks }
import ./findings { Finding, examine, findings_are_true }
import ./links { Link, is_order_of }
import ./poses { Panel, Pose, trapeze }
import ./reasoning { Grid, Square, deduce, every_square, squares, squares_are_all_there }
import ./shirt { Shirt, cloth_after, draught }
import ./steps { Step, Steps, rulings }
import ./testimony { Statement }
import ./worksheet { Worksheet }

// With any more, the iron could cool past the palest shade that can be drawn.
pub const max_poses = 8

pub type Case {
  truth: List<Pose>,
  // These are in alphabetical order, so that they give nothing away.
  pub readonly poses: List<Pose>,
  pub readonly has_waistcoat: Bool,
  pub readonly statements: List<Statement>,
}
  claim is_order_of(@truth, @poses)
  claim @poses.size <= max_poses and @poses.all_distinct(pose => pose)
  claim every place in 1..@poses.size { @poses[place - 1].title <= @poses[place].title }
  // Exactly one order fits what's shown.
  claim bears_out(@truth, @statements)
  claim every theory: List<Pose> {
    if is_order_of(theory, @poses) and looks_alike(theory, @truth, @has_waistcoat) {
      theory == @truth or not bears_out(theory, @statements)
    }
  }
  // Reasoning from the clues that are shown leads to it.
  claim can_deduce(@truth, @poses, @has_waistcoat, @statements)
  // With the waistcoat off, as it is after a performance, no wrong theory leaves the same shirt.
  claim every theory: List<Pose> {
    if is_order_of(theory, @poses) and looks_alike(theory, @truth, false) { theory == @truth }
  }

spec fn looks_alike(theory: [Pose], truth: [Pose], has_waistcoat: Bool) -> Bool {
  every panel: Panel {
    (has_waistcoat and panel.is_under_waistcoat)
      or cloth_after(theory, panel) == cloth_after(truth, panel)
  }
}

fn bears_out(order: [Pose], statements: [Statement]) -> Bool {
  statements.all(statement => statement.link().holds_in(order))
}

// Returns none if there are too many poses, or unless reasoning leads to the truth, both from
// what's shown and from the bare shirt.
pub fn Case.of(truth: [Pose], has_waistcoat: Bool = false, statements: [Statement] = []) -> Case? {
  claim if result is some(case) {
    case.truth == truth and case.has_waistcoat == has_waistcoat and case.statements == statements
  }

  poses = alphabetical(truth)
  if poses.size > max_poses or not is_order_of(truth, poses) { return none }
  if not bears_out(truth, statements) { return none }
  if not can_deduce(truth, poses, has_waistcoat, statements) { return none }
  if not can_deduce(truth, poses, false, []) { return none }

  Case { truth, poses, has_waistcoat, statements }
}

pub fn alphabetical(poses: [Pose]) -> List<Pose> { poses.sorted_by(pose => pose.title) }

fn can_deduce(truth: [Pose], poses: [Pose], has_waistcoat: Bool, statements: [Statement]) -> Bool {
  claim terminates
  claim never panics
  claim every theory: List<Pose> {
    if result and is_order_of(theory, poses) and looks_alike(theory, truth, has_waistcoat) {
      theory == truth or not bears_out(theory, statements)
    }
  }

  claim every theory: List<Pose> {
    if result and is_order_of(theory, poses) and theory != truth {
      clues_shown(truth, poses, has_waistcoat, statements)
        .any(clue => not clue.link(poses).holds_in(theory))
    }
  }

  clues = clues_shown(truth, poses, has_waistcoat, statements)
  deduce(poses, clues.map(clue => clue.link(poses))) == truth
}

fn clues_shown(
  truth: [Pose],
  poses: [Pose],
  has_waistcoat: Bool,
  statements: [Statement],
) -> List<Clue> {
  claim every clue in result {
    match clue {
      :seen(finding) => not (has_waistcoat and finding.panel.is_under_waistcoat)
        and finding.is_on(cloth_after(truth, finding.panel), poses)
      :heard(statement) => statements.has(statement)
    }
  }

  claim every theory: List<Pose> {
    if is_order_of(theory, poses)
        and looks_alike(theory, truth, has_waistcoat)
        and bears_out(theory, statements) {
      result.all(clue => clue.link(poses).holds_in(theory))
    }
  }

  findings = findings_shown(truth, poses, has_waistcoat)
  prove every theory: List<Pose> {
    every finding in findings {
      if is_order_of(theory, poses) and looks_alike(theory, truth, has_waistcoat) {
        finding.link(poses).holds_in(theory)
      }
    }
  } by {
    findings_are_true(finding, theory, poses)
  }

  findings.map(finding => Clue.seen(finding)) + statements.map(statement => Clue.heard(statement))
}

fn findings_shown(truth: [Pose], poses: [Pose], has_waistcoat: Bool) -> List<Finding> {
  claim every finding in result {
    not (has_waistcoat and finding.panel.is_under_waistcoat)
      and finding.is_on(cloth_after(truth, finding.panel), poses)
  }

  Panel.all
    .filter(panel => not (has_waistcoat and panel.is_under_waistcoat))
    .flat_map(panel => examine(cloth_after(truth, panel), panel, poses))
}

// Only claims can ask this. The page has to compare the shirts.
pub spec fn Case.is_solved_by(self, theory: [Pose]) -> Bool { theory == @truth }

pub fn Case.evidence(self) -> Shirt {
  claim every panel: Panel { result.cloth(panel) == cloth_after(@truth, panel) }

  Shirt(@truth)
}

// How many shades the scorch chart needs.
pub fn Case.shades(self) -> Int {
  @poses.size + if @poses.has(trapeze) { draught } else { 0 }
}

pub fn Case.hides(self, panel: Panel) -> Bool {
  claim result == (@has_waistcoat and panel is :front | :paunch | :back)

  @has_waistcoat and panel.is_under_waistcoat
}

// The panels on which a theory's shirt differs from the evidence.
pub fn Case.differences(self, theory: [Pose]) -> List<Panel> {
  claim every panel: Panel {
    result.has(panel) == (cloth_after(theory, panel) != cloth_after(@truth, panel))
  }

  claim if is_order_of(theory, @poses) { result.is_empty() == (theory == @truth) }

  Panel.all.filter(panel => cloth_after(theory, panel) != cloth_after(@truth, panel))
}

// The clues that are shown, and that the theory goes against. Every wrong theory has one.
fn Case.objections(self, theory: [Pose]) -> List<Clue> {
  claim if is_order_of(theory, @poses) { result.is_empty() == (theory == @truth) }
  claim every clue in result { @is_fair_objection(clue, theory) }

  clues = clues_shown(@truth, @poses, @has_waistcoat, @statements)
  clues.filter(clue => not clue.link(@poses).holds_in(theory))
}

spec fn Case.shows(self, clue: Clue) -> Bool {
  match clue {
    :heard(statement) => @statements.has(statement)
    :seen(finding) =>
      not @hides(finding.panel) and finding.is_on(cloth_after(@truth, finding.panel), @poses)
  }
}

spec fn Case.is_fair_objection(self, clue: Clue, theory: [Pose]) -> Bool {
  @shows(clue) and clue.link(@poses).holds_in(@truth) and not clue.link(@poses).holds_in(theory)
}

// Every remark that applies to the theory.
pub fn Case.remarks_on(self, theory: [Pose]) -> Remarks {
  claim if is_order_of(theory, @poses) { result.has(:approval) == (theory == @truth) }
  claim every remark in result {
    if remark is :objection(clue) { @is_fair_objection(clue, theory) }
  }

  clues = @objections(theory)
  if clues.is_empty() { [:approval] } else { clues.map(clue => Remark.objection(clue)) }
}

// An objection to one theory applies to every other that goes against its clue.
pub proof fn an_objection_still_applies(case: Case, clue: Clue, theory: [Pose], later: [Pose]) {
  require case.remarks_on(theory).has(:objection(clue))
  claim case.remarks_on(later).has(:objection(clue)) == not clue.link(case.poses).holds_in(later)
}

fn Case.is_true(self, square: Square) -> Bool { @truth.get(square.1) == square.0 }

// Every step that the clerk could show on this grid. While there's a mistake, he shows no other
// kind.
pub fn Case.steps_from(self, grid: Grid) -> Steps {
  claim every step in result {
    match step {
      :mistake(square) => @is_true(square) and grid.struck.has(square)
      :ruling(reason, ruled_out) => grid.spares(@truth)
        and not ruled_out.is_empty()
        and ruled_out.all(
          square => squares(@poses).has(square)
            and not grid.struck.has(square)
            and not @is_true(square)
        )
        and if reason is :clue(clue) { @shows(clue) }
      :finished => grid.spares(@truth) and grid.leaves_only(@truth, @poses)
    }
  }

  mistakes = squares(@poses).filter(square => @is_true(square) and grid.struck.has(square))
  if not mistakes.is_empty() { return mistakes.map(square => Step.mistake(square)) }

  steps = rulings(grid, @poses, clues_shown(@truth, @poses, @has_waistcoat, @statements))
  if steps.is_empty() { [:finished] } else { steps }
}

// How many squares are crossed out though they're true, or open though they're false.
pub spec fn Case.distance_from(self, grid: Grid) -> Int {
  every_square(@poses).count(square => grid.struck.has(square) == @is_true(square))
}

// Returns none when he says that it's finished. So accepting his steps ends at the right order,
// from any grid and whichever of them he chooses.
pub fn Case.after_accepting(self, step: Step, grid: Grid) -> Grid? {
  proved require @steps_from(grid).has(step)
  claim if result is some(next) {
    @distance_from(next) < @distance_from(grid)
  } else {
    grid.spares(@truth) and grid.leaves_only(@truth, @poses)
  }

  var sheet = Worksheet { grid }
  sheet.make(try step.change(), @poses)
  spec first = step.ringed()[0]
  proof squares_are_all_there(@poses, first.0, first.1)
  prove grid.struck.has(first) == @is_true(first)
    and sheet.grid.struck.has(first) != @is_true(first)
  prove every square in every_square(@poses) {
    @poses.has(square.0) and 0 <= square.1 < @poses.size
  }

  prove every square in every_square(@poses) {
    sheet.grid.is_open(square.0, square.1) == grid.is_open(square.0, square.1)
      or sheet.grid.struck.has(square) != @is_true(square)
  }

  sheet.grid
}
