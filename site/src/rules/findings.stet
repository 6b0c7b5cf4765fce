// What an assessor can tell from one panel, knowing only which poses are on the bill.
import ./links { Link, is_order_of }
import ./poses { Panel, Pose, rumples, trapeze }
import ./shirt { Cloth, cloth_after }

pub type Mark =
  | crossing(older: Pose, newer: Pose)
  // The panel was ironed, and yet this pose's crease is on it.
  | survived(Pose)
  // This pose always creases the panel, and yet its crease isn't there.
  | wiped(Pose)
  | scorch(shade: Int)

pub data Finding { panel: Panel, mark: Mark }

pub fn Finding.link(self, poses: [Pose]) -> Link {
  ironing = @panel.ironed_by()
  match @mark {
    :crossing(older, newer) => Link { first: older, relation: :before, second: newer }
    :survived(pose) => Link { first: ironing, relation: :before, second: pose }
    :wiped(pose) => Link { first: pose, relation: :before, second: ironing }
    :scorch(shade) if poses.has(trapeze) => Link {
      first: ironing,
      relation: :scorched(shade),
      second: trapeze,
    }
    :scorch(shade) => Link { first: ironing, relation: :at(shade), second: ironing }
  }
}

pub fn examine(cloth: Cloth, panel: Panel, poses: [Pose]) -> List<Finding> {
  claim every finding in result { finding.panel == panel and finding.is_on(cloth, poses) }

  var marks = List<Mark>()
  if cloth.scorch is some(shade) { marks.push(:scorch(shade)) }
  for pose in poses {
    marks.extend([:survived(pose), :wiped(pose)])
    for newer in poses { marks.push(:crossing(pose, newer)) }
  }

  marks.map(mark => Finding { panel, mark }).filter(finding => finding.is_on(cloth, poses))
}

pub fn Finding.is_on(self, cloth: Cloth, poses: [Pose]) -> Bool {
  creases = cloth.creases
  match @mark {
    :crossing(older, newer) => comes_before(creases, older, newer)
    :survived(pose) => creases.has(pose) and poses.has(@panel.ironed_by())
    :wiped(pose) => poses.has(pose) and rumples(pose, @panel) and not creases.has(pose)
    :scorch(shade) => cloth.scorch == shade
  }
}

fn comes_before(poses: [Pose], first: Pose, second: Pose) -> Bool {
  Link { first, relation: :before, second }.holds_in(poses)
}

// The cloth never lies: a finding is true of every order that would have left that cloth.
pub proof fn findings_are_true(finding: Finding, order: [Pose], poses: [Pose]) {
  require is_order_of(order, poses)
  require finding.is_on(cloth_after(order, finding.panel), poses)
  claim finding.link(poses).holds_in(order)
}
