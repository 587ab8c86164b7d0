// Where relatives disagree on a detail. Like the tree, this is worked out afresh from the edits.
import ./edits { Entry }
import ./history { History }
import ./tree { Detail, Tree }
import ./values { Value }

// `open` has each value that nothing replaces, in order of rank. They aren't all the same text.
pub data Dispute { field: Text, open: List<Detail> }

// Each person's disputes, in the order in which the details were first given.
pub fn of_people(history: History, shown: Tree) -> List<List<Dispute>> {
  gather(history, shown.person_of, shown.people.size).map(details => {
    details.filter_map((field, given) => {
      open = disputed(given)
      if open.is_empty() { return none }
      Dispute {
        field,
        open: open.map(value => Detail { value: value.text, source: value.source.id }),
      }
    })
  })
}

// The values of each detail of each person. One that's waiting for its entry is nobody's yet.
fn gather(
  history: History,
  person_of: Map<Entry, Size>,
  count: Size,
) -> List<Map<Str, List<Value>>> {
  var details = List.filled(count, Map<Str, List<Value>>())
  for item in history.edits {
    if item.change.assignment() is some(given) and person_of.get(given.entry) is some(person) {
      value = Value { source: item, entry: given.entry, text: given.value }
      details[person].get_or_insert(given.field, []).push(value)
    }
  }

  details
}

// Takes all the values of one person's detail, in order of rank, and returns the open ones. If
// those agree there's no dispute, and it returns an empty list.
pub fn disputed(given: [Value]) -> List<Value> {
  var open = List<Value>()
  for at, value in given {
    // A set ranks after all that its author had.
    if not given[at + 1..].any(later => later.source.has_seen(value.entry, value.source.id)) {
      open.push(value)
    }
  }

  if open.all(value => value.text == open[0].text) { [] } else { open }
}
