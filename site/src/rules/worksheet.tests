const three: List<Pose> = [:archer, :flamingo, :teapot]
const archer_first = Pin { first: :archer, second: :teapot }

fn revise(edit sheet: Worksheet, change: Change) -> Revision {
  before = copy sheet
  sheet.make(change, three)
  Revision { before, after: sheet }
}

test "placing clears its square, crosses out the rest of its row and column, and keeps the others" {
  var sheet = Worksheet {}
  sheet.make(:cross_out([(:archer, 0), (:teapot, 1)]), three)
  sheet.make(:place((:teapot, 1)), three)
  expect sheet.grid.struck
    == Set.of<Square>([(:archer, 0), (:archer, 1), (:flamingo, 1), (:teapot, 0), (:teapot, 2)])
}

test "a pin replaces its reverse, and crosses out nothing" {
  var sheet = Worksheet {}
  sheet.make(:pin(archer_first.reversed()), three)
  sheet.make(:pin(archer_first), three)
  expect sheet == Worksheet { pins: Set.of([archer_first]) }
}

test "taking back each change in turn goes through the same worksheets" (changes: List<Change>) {
  var sheet = Worksheet {}
  revisions = changes.map(change => revise(edit sheet, change))
  for revision in reverse revisions {
    sheet.take_back(revision)
    expect sheet == revision.before
  }
}

test "taking back a wipe keeps the crosses and pins that another tab has made since" {
  var sheet = Worksheet {}
  sheet.make(:cross_out([(:archer, 0)]), three)
  sheet.make(:pin(archer_first), three)
  wipe = revise(edit sheet, :wipe)
  sheet.make(:cross_out([(:teapot, 2)]), three)
  sheet.make(:pin(archer_first.reversed()), three)
  sheet.take_back(wipe)
  expect sheet.grid.struck == Set.of<Square>([(:archer, 0), (:teapot, 2)])
  expect sheet.pins == Set.of([archer_first.reversed()])
}
