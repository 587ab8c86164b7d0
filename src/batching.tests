import ./samples { four_people }

// An envelope with the four people's edits at these positions.
fn edits_for(to: Str, positions: [Size]) -> Envelope {
  Envelope { from: "gran", to, message: :edits(positions.map(at => four_people().edits[at])) }
}

fn gathered(take due: List<Envelope>, may_gather: fn(Relative) -> Bool) -> List<Envelope> {
  gather(edit due, may_gather)
  due
}

test "edits go into their receiver's first envelope, unless that receiver is left out" {
  due: List<Envelope> = [
    edits_for("ann", [0]),
    edits_for("bo", [1]),
    edits_for("ann", [2]),
    edits_for("bo", [3]),
  ]
  expect gathered(due, to => to == "ann")
    == [edits_for("ann", [0, 2]), edits_for("bo", [1]), edits_for("ann", []), edits_for("bo", [3])]
}

test "no edit moves ahead of a summary that its receiver has to answer" {
  summary = Envelope { from: "bo", to: "ann", message: :summary(Map()) }
  due: List<Envelope> = [
    edits_for("ann", [0]),
    summary,
    edits_for("ann", [1]),
    edits_for("ann", [2]),
  ]
  expect gathered(due, _ => true)
    == [edits_for("ann", [0]), summary, edits_for("ann", [1, 2]), edits_for("ann", [])]
}
