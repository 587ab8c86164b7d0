// The values that one person has been given for one detail.
part proofs/values

import ./edits { Edit, Entry, ranks_before }
import ./history { History }
import ./meaning { are_joined, gives }
import ./shortcut { cuts_no_merge, has_sure_merges }
import ./standing { standing_in }
import ./tree { Tree }

// What an add or a set gives to an entry.
pub data Value { source: read Edit, entry: Str, text: Str }

// Whether one of these edits gives this value, for this detail.
pub spec fn is_given(held: [Edit], field: Text, value: Value) -> Bool {
  held.has(value.source) and gives(value.source, value.entry, field, value.text)
}

pub spec fn are_ranked(found: [Value]) -> Bool {
  every later in 0..found.size {
    every earlier in 0..later { ranks_before(found[earlier].source, found[later].source) }
  }
}

// Whether these are all of one person's values for the detail, in order of rank.
pub spec fn are_values_of(
  found: [Value],
  held: [Edit],
  person_of: Map<Entry, Size>,
  person: Size,
  field: Text,
) -> Bool {
  are_ranked(found) and every value: Value {
    found.has(value) == (is_given(held, field, value) and person_of.get(value.entry) == person)
  }
}

// Every value of the detail for the person that the entry belongs to, in order of rank, even those
// that have been replaced. The result means nothing if the copy lacks the entry.
pub fn of_person(history: History, entry: Entry, field: Str) -> List<Value> {
  claim are_ranked(result) and every value in result { is_given(history.edits, field, value) }
  claim if Tree.of(history) returns shown and shown.person_of.get(entry) is some(person) {
    are_values_of(result, history.edits, shown.person_of, person, field)
  }

  proof lone_entry_is_person(history, entry)
  if not is_ever_merged(history, entry) { return given_to(history, field, other => other == entry) }

  // Working out the tree is slow, so it's only done if a merge that's in doubt could matter.
  group = shortcut.merge_group(history, entry)
  proof group_is_person(history, entry, group)
  found = given_to(history, field, other => group.has(other))
  if found.all(value => value.entry == entry) or shortcut.is_one_person(history, group) {
    return found
  }

  person_of = tree.person_numbers(history)
  given_to(history, field, other => person_of.get(other) == person_of.get(entry))
}

// Every value that the entry itself has been given, for any detail.
pub fn of_entry(history: History, entry: Entry) -> List<Value> {
  claim are_ranked(result)
  claim every value in result { history.edits.has(value.source) and value.entry == entry }
  claim every item in history.edits {
    if item.change.assignment() is some(given) and given.entry == entry {
      any value in result { value.source == item }
    }
  }

  var found = List<Value>()
  for at, item in history.edits {
    invariant every value in found {
      history.edits[..at].has(value.source) and value.entry == entry
    }

    if item.change.assignment() is some(given) and given.entry == entry {
      found.push(Value { source: item, entry: given.entry, text: given.value })
    }
  }

  found
}

fn is_ever_merged(history: History, entry: Str) -> Bool {
  history.edits.any(item => item.change is :merge(a, b) and (a == entry or b == entry))
}

fn given_to(history: History, field: Str, is_member: fn(Str) -> Bool) -> List<Value> {
  claim are_ranked(result)
  claim every value: Value {
    result.has(value) == (is_given(history.edits, field, value) and is_member(value.entry))
  }

  var found = List<Value>()
  for at, item in history.edits {
    invariant every value: Value {
      found.has(value) == (is_given(history.edits[..at], field, value) and is_member(value.entry))
    }

    if item.change.assignment() is some(given) and is_member(given.entry) and given.field == field {
      found.push(Value { source: item, entry: given.entry, text: given.value })
    }
  }

  found
}
