// Where relatives disagree on a detail. Like the tree, this is worked out afresh from the edits.
part proofs/disputes

import ./edits { Edit, EditId, Entry, ranks_before }
import ./history { History, is_ranked }
import ./meaning { last_given }
import ./removal
import ./standing { standing_in }
import ./tree { Detail, Tree }
import ./values { Value, are_ranked, are_values_of, is_given }

// `open` has each value that nothing replaces, in order of rank. They aren't all the same text.
pub data Dispute { field: Text, open: List<Detail> }

spec fn replaces(later: Value, value: Value) -> Bool {
  ranks_before(value.source, later.source)
    and later.source.replaces_value(value.entry, value.source.id)
}

// Whether `later` is a set of the same detail that replaces the value, and the two are on one
// person.
spec fn is_replacement(
  held: [Edit],
  person_of: Map<Entry, Size>,
  field: Text,
  value: Value,
  later: Value,
) -> Bool {
  is_given(held, field, later)
    and person_of.get(later.entry) == person_of.get(value.entry)
    and replaces(later, value)
}

spec fn is_replaced(held: [Edit], person_of: Map<Entry, Size>, field: Text, value: Value) -> Bool {
  any later: Value { is_replacement(held, person_of, field, value, later) }
}

spec fn is_open(
  held: [Edit],
  person_of: Map<Entry, Size>,
  person: Size,
  field: Text,
  value: Value,
) -> Bool {
  is_given(held, field, value)
    and person_of.get(value.entry) == person
    and not is_replaced(held, person_of, field, value)
}

// Whether the value is open, and so is another of that person's that isn't the same text.
pub spec fn is_disputed(
  held: [Edit],
  person_of: Map<Entry, Size>,
  person: Size,
  field: Text,
  value: Value,
) -> Bool {
  is_open(held, person_of, person, field, value) and any other: Value {
    is_open(held, person_of, person, field, other) and other.text != value.text
  }
}

spec fn lists(found: [Dispute], field: Text, detail: Detail) -> Bool {
  any dispute in found { dispute.field == field and dispute.open.has(detail) }
}

fn detail_of(value: Value) -> Detail { Detail { value: value.text, source: value.source.id } }

// Each person's disputes, in the order in which the details were first given.
pub fn of_people(history: History, shown: Tree) -> List<List<Dispute>> {
  claim result.size == shown.people.size
  claim every person in 0..result.size {
    lists_disputed(result[person], history.edits, shown.person_of, person)
  }

  details = gather(history, shown.person_of, shown.people.size)
  var found = List<List<Dispute>>()
  for person, own in details {
    invariant found.size == person

    listed = among(own)
    proof gathered_values_suffice(listed, own, history.edits, shown.person_of, person)
    found.push(listed)
  }

  found
}

// Whether these disputes list all of the person's disputed values, and nothing else.
spec fn lists_disputed(
  found: [Dispute],
  held: [Edit],
  person_of: Map<Entry, Size>,
  person: Size,
) -> Bool {
  every field: Text {
    every detail: Detail {
      lists(found, field, detail) == any value: Value {
        is_disputed(held, person_of, person, field, value) and detail == detail_of(value)
      }
    }
  }
}

// For each of the history's edits, the latest on the same person that replaces its value, if any.
pub fn replacements(history: History, shown: Tree) -> List<EditId?> {
  claim result.size == history.edits.size
  claim every at, item in history.edits {
    names_replacement(result[at], item, history.edits, shown.person_of)
  }

  details = gather(history, shown.person_of, shown.people.size)
  var found = List<EditId?>()
  for at, item in history.edits {
    invariant found.size == at
    invariant every done in 0..at {
      names_replacement(found[done], history.edits[done], history.edits, shown.person_of)
    }

    var latest: EditId? = none
    if item.change.assignment() is some(given)
        and shown.person_of.get(given.entry) is some(person) {
      value = Value { source: item, entry: given.entry, text: given.value }
      latest = last_to_replace(value, details[person][given.field])?.source.id
    }

    prove names_replacement(latest, item, history.edits, shown.person_of)
    found.push(latest)
  }

  found
}

// Whether this is the id of the last set that replaces the edit's value, or none if no set does.
spec fn names_replacement(
  id: EditId?,
  item: Edit,
  held: [Edit],
  person_of: Map<Entry, Size>,
) -> Bool {
  given = item.change.assignment() else return id is none
  value = Value { source: item, entry: given.entry, text: given.value }
  if not person_of.has(value.entry) or not is_replaced(held, person_of, given.field, value) {
    return id is none
  }

  any last: Value {
    id == last.source.id
      and is_replacement(held, person_of, given.field, value, last)
      and every other: Value {
        if is_replacement(held, person_of, given.field, value, other) {
          not ranks_before(last.source, other.source)
        }
      }
  }
}

fn last_to_replace(value: Value, given: [Value]) -> Value? {
  proved require are_ranked(given)
  claim if result is some(last) { given.has(last) and replaces(last, value) }
  claim every other in given {
    if replaces(other, value) {
      result is some(last) and not ranks_before(last.source, other.source)
    }
  }

  given.last_where(later => {
    ranks_before(value.source, later.source)
      and later.source.replaces_value(value.entry, value.source.id)
  })
}

spec fn withdraws_no_value(held: [Edit]) -> Bool {
  every item in held {
    if item.change is :add(_, _) | :set(_, _, _) {
      every other in held { not other.change.withdraws().has(item.id) }
    }
  }
}

// No value drops out of sight unseen. This supposes that only links and merges are withdrawn.
pub proof fn no_value_is_hidden(history: History, person: Size, field: Text, value: Value) {
  require withdraws_no_value(history.edits)
  require is_given(history.edits, field, value)
  claim if Tree.of(history) returns shown
      and shown.person_of.get(value.entry) == person
      and of_people(history, shown) returns found {
    shown.people[person].detail(field) == value.text
      or lists(found[person], field, Detail { value: value.text, source: value.source.id })
      or is_replaced(history.edits, shown.person_of, field, value)
  }

  // If its entry has arrived and isn't shown, a removal or a set on that entry replaces it.
  claim if Tree.of(history) returns shown
      and meaning.is_added(history.edits, value.entry)
      and not shown.person_of.has(value.entry) {
    removal.is_superseded(history.edits, value.source, value.entry, field)
  }

  if Tree.of(history) returns shown and shown.person_of.get(value.entry) == person {
    shown_value_is_open(history, shown, person, field, value)
  }
}

// Copies that hold the same edits have the same disputes, in the same order.
pub proof fn same_edits_show_same_disputes(a: History, b: History) {
  require every item in a.edits { b.edits.has(item) }
  require every item in b.edits { a.edits.has(item) }
  claim identical(of_people(a, Tree.of(a)), of_people(b, Tree.of(b)))

  history.arrival_order_is_forgotten(a, b)
}

// Takes the values of each of one person's details.
fn among(details: Map<Str, List<Value>>) -> List<Dispute> {
  proved require every _, given in details { are_ranked(given) }
  claim lists_clashes(result, details)

  var found = List<Dispute>()
  for field, given in details {
    invariant every done: Text {
      every detail: Detail {
        lists(found, done, detail)
          == (not _rest.has(done) and is_clashing_detail(values_in(details, done), detail))
      }
    }

    if dispute_over(field, given) is some(dispute) { found.push(dispute) }
  }

  found
}

fn dispute_over(field: Str, given: [Value]) -> Dispute? {
  proved require are_ranked(given)
  claim if result is some(dispute) { dispute.field == field }
  claim every detail: Detail {
    (result is some(dispute) and dispute.open.has(detail)) == is_clashing_detail(given, detail)
  }

  open = disputed(given)
  if open.is_empty() { return none }
  Dispute { field, open: open.map(value => detail_of(value)) }
}

// The values of each detail of each person. One that's waiting for its entry is nobody's yet.
fn gather(
  history: History,
  person_of: Map<Entry, Size>,
  count: Size,
) -> List<Map<Str, List<Value>>> {
  claim result.size == count
  claim every person in 0..count {
    is_gathered(result[person], history.edits, person_of, person)
  }

  var details = List.filled(count, Map<Str, List<Value>>())
  for at, item in history.edits {
    invariant details.size == count
    invariant every person in 0..count {
      is_gathered(details[person], history.edits[..at], person_of, person)
    }

    if item.change.assignment() is some(given) and person_of.get(given.entry) is some(person) {
      value = Value { source: item, entry: given.entry, text: given.value }
      details[person].get_or_insert(given.field, []).push(value)
    }
  }

  details
}

// Takes all the values of one person's detail, in order of rank, and returns the open ones. If
// those agree there's no dispute, and it returns an empty list.
pub fn disputed(given: [Value]) -> List<Value> {
  proved require are_ranked(given)
  claim are_ranked(result)
  claim every value: Value { result.has(value) == clashes(given, value) }

  var open = List<Value>()
  for at, value in given {
    invariant every done: Value {
      open.has(done) == (given[..at].has(done) and survives(given, done))
    }

    // A set ranks after all that its author had.
    if not given[at + 1..].any(later => later.source.replaces_value(value.entry, value.source.id)) {
      open.push(value)
    }
  }

  if open.all(value => value.text == open[0].text) { [] } else { open }
}
