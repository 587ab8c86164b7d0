// Helpers for writing a history by hand.
import ./edits { Change, Edit, EditId }
import ./history { History }
import ./overrides
import ./requests { Request }

pub fn id(author: Str, serial: Int) -> EditId { EditId { author, serial } }

pub fn history_of(items: [Edit]) -> History {
  var history = History()
  for item in items { history.add(item) }
  history
}

// The history after the author has made these changes. Each replaces and cancels what a real edit
// would, but none is refused, so a test can write edits that loop, or that wait for an entry.
pub fn after(before: History, author: Str, changes: [Change]) -> History {
  var history = before
  for change in changes {
    var made = history.next_edit(author, change)
    made.overrides =
      overrides.of(history, change, requests.values_to_replace(history, request_for(change)))
    history.add(made)
  }

  history
}

fn request_for(change: Change) -> Request {
  match change {
    :add(entry, name) => :add(entry, name)
    :set(entry, field, value) => :set(entry, field, value)
    :link(parent, child) => :link(parent, child)
    :merge(first, second) => :merge(first, second)
    :unlink(parent, child, _) => :unlink(parent, child)
    :separate(first, second, _) => :separate(first, second)
    :remove(entry) => :remove(entry)
  }
}

pub fn combined(a: History, b: History) -> History {
  var history = a
  for item in b.edits { history.add(item) }
  history
}

// Four entries, a to d, which are named A to D. Gran added them, so Ann's and Bo's edits start
// at 1.
pub fn four_people() -> History {
  after(History(), "gran", [:add("a", "A"), :add("b", "B"), :add("c", "C"), :add("d", "D")])
}

// Ann and Bo start from the four people, make these changes offline, and then exchange them.
pub fn concurrently(by_ann: [Change], by_bo: [Change]) -> History {
  combined(after(four_people(), "ann", by_ann), after(four_people(), "bo", by_bo))
}
