// The values that one person has been given for one detail, and what a new set records of them.
import ./edits { Edit, EditId, Entry, Seen, Serial }
import ./history { History }
import ./shortcut
import ./sync
import ./tree { Tree }

// What an add or a set gives to an entry.
pub data Value { source: read Edit, entry: Str, text: Str }

// Every value of the detail for the person that the entry belongs to, in order of rank, even those
// that have been replaced. The result means nothing if the copy lacks the entry.
pub fn of_person(history: History, entry: Entry, field: Str) -> List<Value> {
  if not is_ever_merged(history, entry) { return given_to(history, field, other => other == entry) }

  // Working out the tree is slow, so it's only done if a merge that's in doubt could matter.
  group = shortcut.merge_group(history, entry)
  found = given_to(history, field, other => group.has(other))
  if found.all(value => value.entry == entry) or shortcut.is_one_person(history, group) {
    return found
  }

  person_of = Tree.of(history).person_of
  given_to(history, field, other => person_of.get(other) == person_of.get(entry))
}

fn is_ever_merged(history: History, entry: Str) -> Bool {
  history.edits.any(item => item.change is :merge(a, b) and (a == entry or b == entry))
}

fn given_to(history: History, field: Str, is_member: fn(Str) -> Bool) -> List<Value> {
  var found = List<Value>()
  for item in history.edits {
    if item.change.assignment() is some(given) and is_member(given.entry) and given.field == field {
      found.push(Value { source: item, entry: given.entry, text: given.value })
    }
  }

  found
}

// A summary takes a slow look at every edit, so this many values are just listed.
const few_values = 3

// What a set records, if it's made on this copy and replaces these values.
pub fn seen(history: History, had: [Value]) -> Frozen<Seen>? {
  if had.is_empty() { return none }

  summary = if had.size > few_values { sync.summarize(history) } else { sync.Summary() }
  var record = Seen {
    entries: Set.of(had.map(value => value.entry)).map(each => Text(each)),
    up_to: summary.filter_map((author, count) => EditId { author, serial: try Serial.of(count) }),
  }

  for value in had {
    id = value.source.id
    if id.serial > (summary.get(id.author) else 0) { record.others.push(id) }
  }

  Frozen.of(record)
}
