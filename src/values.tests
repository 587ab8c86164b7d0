import ./edits { Change }
import ./samples { after, concurrently, four_people, history_of, id }

fn corrections(count: Size) -> History {
  after(four_people(), "ann", List.filled_by(count, at => Change.set("a", "born", "{at}")))
}

fn next_record(history: History) -> Seen {
  record = seen(history, of_person(history, "a", "born")) else panic("there are values to replace")
  record.value
}

test "a set doesn't replace an older value that's still on its way" {
  gappy = history_of(corrections(9).edits.filter(item => item.id != id("ann", 6)))
  record = next_record(gappy)
  for serial in 1..=10 {
    expect record.has("a", id("ann", serial)) == (serial is not 6 | 10)
  }
}

test "what a set records doesn't grow with each correction" {
  record = next_record(corrections(50))
  expect record == Seen { entries: ["a"], up_to: [id("gran", 4), id("ann", 50)] }
}

test "a merge that's set aside, withdrawn or waiting brings no values with it" {
  history = each(
    concurrently([:link("a", "b")], [:merge("a", "b")]),
    concurrently([:link("a", "c"), :link("d", "b")], [:merge("c", "d"), :merge("b", "a")]),
    concurrently([:merge("a", "b"), :separate("a", "b", [id("ann", 1)])], []),
    concurrently([:merge("a", "x"), :merge("x", "b"), :set("x", "name", "X")], []),
  )
  expect of_person(history, "a", "name").map(value => value.text) == ["A"]
}
