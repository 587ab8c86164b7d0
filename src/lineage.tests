fn link(from: Size, to: Size) -> Step { Step { from, to, bond: :parent_of, cause: 0 } }
fn merge(from: Size, to: Size) -> Step { Step { from, to, bond: :same_as, cause: 0 } }

fn lineage_of(ties: [Step]) -> Lineage {
  var lineage = Lineage(6)
  for tie in ties { expect lineage.add(tie) is none }
  lineage
}

fn loop_from(ties: [Step], last: Step) -> List<Step>? {
  var lineage = lineage_of(ties)
  lineage.add(last)
}

test "a link from a descendant is refused, with the shortest loop" {
  expect loop_from([], link(0, 0)) == [link(0, 0)]
  expect loop_from([link(0, 1), link(1, 2), link(0, 2)], link(2, 0)) == [link(2, 0), link(0, 2)]
}

test "a link between two entries of one person is refused" {
  expect loop_from([merge(0, 1)], link(0, 1)) == [link(0, 1), merge(1, 0)]
}

test "a merge with an ancestor is refused, whichever is named first" {
  ring = [merge(2, 0), link(0, 1), link(1, 2)]
  expect loop_from([link(0, 1), link(1, 2)], each(merge(0, 2), merge(2, 0))) == ring
}

test "two merges that are each harmless can't close a loop together" {
  expect loop_from([link(0, 1), link(2, 3), merge(1, 2)], merge(3, 0))
    == [merge(3, 0), link(0, 1), merge(1, 2), link(2, 3)]
}

test "shared ancestors, repeats and rings of merges aren't loops" {
  _ = lineage_of([link(0, 1), link(0, 2), link(1, 3), link(2, 3), link(0, 3), link(0, 3)])
  _ = lineage_of([merge(0, 1), merge(1, 2), merge(2, 0), merge(0, 1), merge(3, 3)])
}

test "merged entries are one person, with the parents and children of each" {
  lineage = lineage_of([link(0, 1), link(2, 3), link(0, 3), merge(3, 1), link(4, 5), merge(4, 3)])
  expect lineage.kinship()
    == Kinship { person_of: [0, 1, 2, 1, 1, 3], parents: [[], [0, 2], [], [1]] }
}
