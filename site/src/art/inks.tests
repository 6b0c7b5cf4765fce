import colors

// In Oklab, equal distances look equally different, and about 0.02 can just be seen side by side.
const just_seen = 0.02

fn oklab(color: Str) -> (F64, F64, F64) {
  (colors.parse(color) else panic("this isn't a color")).to_oklab()
}

fn lightness(color: Str) -> F64 { oklab(color).0 }

fn distance(one: Str, other: Str) -> F64 {
  (from, to) = (oklab(one), oklab(other))
  (to.0 - from.0).hypot(to.1 - from.1).hypot(to.2 - from.2)
}

test "each shade is plainly paler than the one before it, and the last is darker than white" {
  for shade in 1..Shade.all.size {
    (darker, paler) = (Shade.all[shade - 1], Shade.all[shade])
    expect lightness(paler.color) - lightness(darker.color) > 2.0 * just_seen
    expect lightness("#ffffff") - lightness(paler.color) > 2.0 * just_seen
  }
}

test "no two chalks are alike, and those of creases that cross are further apart still" {
  pose = each(Pose.all)
  for other in Pose.all.filter(it => it != pose) {
    do_cross = pose.rumpled_panels().any(panel => other.rumpled_panels().has(panel))
    expect distance(chalk(pose), chalk(other)) > just_seen * if do_cross { 7.0 } else { 5.0 }
  }
}
