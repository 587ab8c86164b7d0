import ./edits { Change, Overrides }
import ./faults { FaultyCopies }
import ./samples { after, combined, four_people, id }

type FewRelatives = u32 where 1 <= it <= 5

test "no story breaks a rule" (seed: Int, relatives: FewRelatives) {
  var tally = Tally {}
  expect check_story(Plot { seed, relatives, steps: 80 }, edit tally) succeeds
}

test "the audit notices an edit that's lost" {
  var audit = Audit {}
  audit.observe("ann", four_people())
  expect audit.observe("ann", History()) fails Violation { message: "ann has lost an edit", .. }
}

test "the audit notices a number that's used twice" {
  var audit = Audit {}
  audit.observe("bo", after(four_people(), "ann", [:link("a", "b")]))
  reused = after(four_people(), "ann", [:link("c", "d")])
  expect audit.observe("ann", reused) fails Violation { message: "two edits are both ann#1", .. }
}

test "the audit notices a copy that's left behind" {
  var audit = Audit {}
  audit.observe("ann", four_people())
  audit.observe("bo", History())
  expect audit.check_all_caught_up() fails Violation { message: "bo is still missing edits", .. }
}

test "trees are told apart by a detail, a reason or an edit that waits" {
  change = each(Change.set("a", "born", "1901"), :link("a", "a"), :link("a", "x"))
  changed = Tree.of(after(four_people(), "ann", [change]))
  expect look_alike(changed, changed) and not look_alike(changed, Tree.of(four_people()))
}

fn complaint() -> Text {
  var tally = Tally {}
  check_story(Plot { seed: 1, relatives: 3, steps: 200 }, edit tally) catch violation {
    return violation.message
  }

  "none"
}

test "a story fails if two copies show the same edits differently"
    with Copies = FaultyCopies { fault: :reorders } {
  expect complaint() == "bo and ann show different trees for the same edits"
}

test "a story fails if a copy loses a link" with Copies = FaultyCopies { fault: :drops_links } {
  expect complaint() == "bo's tree doesn't show the links that its edits give"
}

test "a story fails if a copy sets a harmless link aside"
    with Copies = FaultyCopies { fault: :invents_loops } {
  expect complaint() == "bo's tree sets cy#2 aside without a real loop"
}

test "a story fails if a copy ignores a separation"
    with Copies = FaultyCopies { fault: :ignores_separations } {
  // It still shows a merge that was in effect until it was withdrawn.
  expect complaint() == "bo's tree doesn't show the people that its edits give"
}

test "the audit notices a separation that withdraws too little" {
  var audit = Audit {}
  twice = after(four_people(), "ann", [:merge("a", "b"), :merge("b", "a")])
  expect audit.observe("ann", after(twice, "ann", [
    :separate("a", "b", [id("ann", 1)]),
  ])) fails Violation { message: "ann#3 leaves a and b merged", .. }
}

test "the audit allows a merge that the author of a separation hadn't seen" {
  var audit = Audit {}
  separated = after(four_people(), "ann", [:merge("a", "b"), :separate("a", "b", [id("ann", 1)])])
  audit.observe("ann", separated)
  expect audit.observe("ann", after(separated, "bo", [:merge("b", "a")])) succeeds
}

test "a story fails if a copy hides a disputed value"
    with Copies = FaultyCopies { fault: :hides_disputes } {
  expect complaint() == "bo's tree hides the value of bo#1, which nobody replaced"
}

test "a story fails if two copies list the same disputes differently"
    with Copies = FaultyCopies { fault: :reverses_disputes } {
  expect complaint() == "bo and ann show different disputes for the same edits"
}

test "the audit notices a set that replaces a value that its author didn't have for that person" {
  var audit = Audit {}, by_bo = four_people()
  entry: Text = each("a", "b")
  by_ann = after(four_people(), "ann", [:set(entry, "born", "1901"), :merge("a", "b")])
  audit.observe("ann", by_ann)

  // Bo lacks the value if it's on a, and lacks the merge if it's on b.
  if entry == "b" { by_bo.add(by_ann.edits[4]) }
  var greedy = by_bo.next_edit("bo", :set("a", "born", "1902"))
  greedy.overrides = Frozen.of(Overrides { entries: [entry], others: [id("ann", 1)] })
  by_bo.add(greedy)
  audit.observe("bo", by_bo)
  expect audit.observe("ann", combined(by_ann, by_bo)) fails Violation {
    message: "ann's tree hides the value of ann#1, which nobody replaced",
    ..,
  }
}
