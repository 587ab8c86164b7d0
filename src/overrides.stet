// What a new edit records of the values that it replaces, and of the removals that it cancels.
import ./canceling { are_canceled_by }
import ./edits { Change, EditId, Entry, Overrides, Serial }
import ./history { History }
import ./sync
import ./values { Value }

// A summary takes a slow look at every edit, so this many values are just listed.
const few_values = 3

// The record for a change that's made on this copy. `had` has the values that it replaces.
pub fn of(history: History, change: Change, had: [Value]) -> Frozen<Overrides>? {
  claim every value in had {
    result is some(record) and record.has_value(value.entry, value.source.id)
  }

  claim if result is some(record) and every value in had { history.edits.has(value.source) } {
    every entry: Entry {
      every id: EditId {
        if record.has_value(entry, id) {
          (any value in had { value.entry == entry })
            and any held in history.edits { held.id == id }
        }
      }
    }
  }

  claim if result is some(record) {
    are_canceled_by(history.edits, record.removals, change) and record.others.size <= had.size
  } else {
    are_canceled_by(history.edits, [], change)
  }

  removals = canceling.removals_to_cancel(history, change)
  if had.is_empty() and removals.is_empty() { return none }

  summary = if had.size > few_values { sync.summarize(history) } else { sync.Summary() }
  var record = Overrides {
    entries: Set.of(had.map(value => value.entry)).map(each => Text(each)),
    up_to: summary.filter_map((author, count) => EditId { author, serial: try Serial.of(count) }),
    removals,
  }

  for value in had {
    id = value.source.id
    if id.serial > (summary.get(id.author) else 0) { record.others.push(id) }
  }

  Frozen.of(record)
}
