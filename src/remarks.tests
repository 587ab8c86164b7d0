import ./samples { after, combined, concurrently, four_people }

// The remark on each edit after the four people's.
fn remarks_on(history: History) -> List<Text> {
  found = Remarks.of(history)
  List.filled_by(history.edits.size, at => found.on(at, history.edits[at]) else "").split_off(4)
}

test "a value that was replaced and then removed is marked as removed" {
  history = concurrently([:set("a", "born", "1"), :set("a", "born", "2"), :remove("a")], [])
  expect remarks_on(history) == ["removed by ann#3", "removed by ann#3", ""]
}

test "a canceled removal is marked as that, though another of its entry's is held back" {
  kept = after(concurrently([:remove("a")], [:link("a", "b")]), "bo", [:set("a", "born", "1")])
  history = combined(kept, after(four_people(), "cy", [:remove("a")]))
  expect remarks_on(history) == ["canceled by bo#2", "", "held back by bo#2", ""]
}
