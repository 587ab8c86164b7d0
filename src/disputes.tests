import ./samples { after, combined, concurrently, four_people, history_of, id }

// Each dispute of the entry's person, as in "born: 1901, 1902".
fn listed(history: History, entry: Str) -> List<Text> {
  shown = Tree.of(history)
  of_people(history, shown)[shown.person_of[entry]]
    .map(dispute => "{dispute.field}: {dispute.open.map(detail => detail.value).join(", ")}")
}

test "a correction is no dispute, and nor are two relatives who agree" {
  history = concurrently([:set("a", "born", "1"), :set("a", "born", "2")], [:set("a", "born", "2")])
  expect listed(history, "a").is_empty()
}

test "disputes come in the order in which their details were first given" {
  history = concurrently(
    [
      :set("a", "home", "York"),
      :set("a", "born", "1"),
      :set("a", "home", "Hull"),
      :merge("a", "b"),
    ],
    [:set("b", "born", "2"), :set("c", "born", "3"), :set("c", "died", "4"), :set("b", "home", "")],
  )
  expect listed(history, "a") == ["name: A, B", "home: Hull, ", "born: 2, 1"]
}

test "a separation suspends a replacement, and merging again restores it" {
  settled = after(four_people(), "ann", [:merge("a", "b"), :set("a", "name", "Ada")])
  expect listed(settled, "a").is_empty()

  renamed = combined(settled, after(four_people(), "bo", [:set("b", "name", "Bea")]))
  separated = after(settled, "ann", [:separate("a", "b", [id("ann", 1)])])
  expect listed(renamed, "a") == ["name: Bea, Ada"]
  expect listed(after(separated, "ann", [:merge("b", "c")]), "b") == ["name: B, C"]
  expect listed(after(separated, "ann", [:merge("b", "a")]), "b").is_empty()
}

test "a value stays replaced on a copy that lacks the correction in between" {
  corrected = after(four_people(), "ann", [:set("a", "name", "1"), :set("a", "name", "2")])
  expect listed(history_of(corrected.edits.filter(item => item.id != id("ann", 1))), "a").is_empty()
}

test "a set that's waiting for its entry replaces nothing yet" {
  settled =
    after(four_people(), "ann", [:merge("a", "b"), :merge("b", "c"), :set("c", "name", "X")])
  expect listed(history_of(settled.edits.filter(item => item.id != id("gran", 3))), "a")
    == ["name: A, B"]
}
