import ./requests { Request, edit_for }
import ./samples { after, concurrently, four_people, history_of, id }

fn corrections(count: Size) -> History {
  after(four_people(), "ann", List.filled_by(count, at => Change.set("a", "born", "{at}")))
}

fn next_record(history: History) -> Overrides {
  had = values.of_person(history, "a", "born")
  record = of(history, :set("a", "born", "1901"), had) else panic("there are values to replace")
  record.value
}

test "a set doesn't replace an older value that's still on its way" {
  gappy = history_of(corrections(9).edits.filter(item => item.id != id("ann", 6)))
  record = next_record(gappy)
  for serial in 1..=10 {
    expect record.has_value("a", id("ann", serial)) == (serial is not 6 | 10)
  }
}

test "what a set records doesn't grow with each correction" {
  record = next_record(corrections(50))
  expect record == Overrides { entries: ["a"], up_to: [id("gran", 4), id("ann", 50)] }
}

test "a sample's edit replaces and cancels just what a real one does" {
  history = concurrently([:remove("a")], [:link("a", "b"), :merge("a", "c")])
  request = each(Request.set("a", "name", "Ada"), :unlink("a", "b"), :separate("a", "c"))
  made = edit_for(history, "cy", request)
  expect made.cancels() == [id("ann", 1)]
  expect after(history, "cy", [made.change]).edits.last() == made
}
