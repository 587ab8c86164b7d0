import ./faults { FaultyCopies }
import ./samples { after, four_people }

type FewRelatives = u32 where 1 <= it <= 5

test "no story breaks a rule" (seed: Int, relatives: FewRelatives) {
  var tally = Tally {}
  expect check_story(Plot { seed, relatives, steps: 80 }, edit tally) succeeds
}

test "the audit notices an edit that's lost" {
  var audit = Audit {}
  audit.observe("ann", four_people())
  expect audit.observe("ann", History()) fails Violation { message: "ann has lost an edit", .. }
}

test "the audit notices a number that's used twice" {
  var audit = Audit {}
  audit.observe("bo", after(four_people(), "ann", [:link("a", "b")]))
  reused = after(four_people(), "ann", [:link("c", "d")])
  expect audit.observe("ann", reused) fails Violation { message: "two edits are both ann#1", .. }
}

test "the audit notices a copy that's left behind" {
  var audit = Audit {}
  audit.observe("ann", four_people())
  audit.observe("bo", History())
  expect audit.check_all_caught_up() fails Violation { message: "bo is still missing edits", .. }
}

test "the audit would notice a loop" {
  expect has_loop([[0]]) and has_loop([[1], [2], [0]]) and not has_loop([[1, 2], [2], []])
}

fn complaint() -> Text {
  var tally = Tally {}
  check_story(Plot { seed: 1, relatives: 3, steps: 200 }, edit tally) catch violation {
    return violation.message
  }

  "none"
}

test "a story fails if two copies show the same edits differently"
    with Copies = FaultyCopies { fault: :reorders } {
  expect complaint() == "bo and ann show different trees for the same edits"
}
