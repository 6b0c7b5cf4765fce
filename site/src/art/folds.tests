// How far along the first fold the second one's line crosses it, from 0 to 1.
fn crossing(fold: Fold, other: Fold) -> F64 {
  (dx, dy) = (other.to.x - other.from.x, other.to.y - other.from.y)
  ((other.from.x - fold.from.x) * dy - (other.from.y - fold.from.y) * dx)
    / ((fold.to.x - fold.from.x) * dy - (fold.to.y - fold.from.y) * dx)
}

test "each crease on a panel crosses both the others where it's thick, and well apart" {
  panel = Panel.all[each(0..10)]
  folds = panel.rumpled_by().map(pose => Fold(pose, panel, Patch(240, 150)))
  expect folds.size == 3
  for i, fold in folds {
    (one, other) = (crossing(fold, folds[(i + 1) % 3]), crossing(fold, folds[(i + 2) % 3]))
    expect 0.2 < one < 0.8 and 0.2 < other < 0.8
    expect (one - other).abs() > 0.3
  }
}
