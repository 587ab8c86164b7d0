// The values that one person has been given for one detail, and what a new set records of them.
import ./edits { Edit, EditId, Entry, Seen, Serial }
import ./history { History }
import ./sync
import ./tree { Tree }

// What an add or a set gives to an entry.
pub data Value { source: read Edit, entry: Str, text: Str }

// Every value of the detail for the person that the entry belongs to, in order of rank, even those
// that have been replaced. The copy has to have the entry.
pub fn of_person(history: History, entry: Entry, field: Str) -> List<Value> {
  if not is_ever_merged(history, entry) { return given_to(history, field, other => other == entry) }

  person_of = Tree.of(history).person_of
  given_to(history, field, other => person_of.get(other) == person_of[entry])
}

fn is_ever_merged(history: History, entry: Str) -> Bool {
  history.edits.any(item => item.change is :merge(a, b) and (a == entry or b == entry))
}

fn given_to(history: History, field: Str, is_member: fn(Str) -> Bool) -> List<Value> {
  var found = List<Value>()
  for item in history.edits {
    if item.change.assignment() is some(given) and given.field == field and is_member(given.entry) {
      found.push(Value { source: item, entry: given.entry, text: given.value })
    }
  }

  found
}

// What a set of this detail replaces, if it's made on this copy now.
pub fn seen(history: History, entry: Entry, field: Str) -> Seen {
  had = of_person(history, entry, field)
  if had.is_empty() { return Seen {} }

  summary = sync.summarize(history)
  var record = Seen {
    entries: Set.of(had.map(value => value.entry)).map(each => Text(each)),
    up_to: summary.filter_map((author, count) => EditId { author, serial: try Serial.of(count) }),
  }

  for value in had {
    id = value.source.id
    if id.serial > summary[id.author] { record.others.push(id) }
  }

  record
}
