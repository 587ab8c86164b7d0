// Why it's enough to look for a dispute among one person's values of one detail.
part of disputes

spec fn survives(given: [Value], value: Value) -> Bool {
  every later in given { not replaces(later, value) }
}

// The same as `is_disputed`, if `given` has just that person's values of that detail.
pub spec fn clashes(given: [Value], value: Value) -> Bool {
  given.has(value)
    and survives(given, value)
    and any other in given { survives(given, other) and other.text != value.text }
}

pub proof fn clashes_are_disputes(
  given: [Value],
  held: [Edit],
  person_of: Map<Entry, Size>,
  person: Size,
  field: Text,
) {
  require are_values_of(given, held, person_of, person, field)
  claim every value: Value {
    clashes(given, value) == is_disputed(held, person_of, person, field, value)
  }
}

spec fn values_in(details: Map<Str, List<Value>>, field: Text) -> [Value] {
  details.get(field) else []
}

spec fn is_gathered(
  details: Map<Str, List<Value>>,
  held: [Edit],
  person_of: Map<Entry, Size>,
  person: Size,
) -> Bool {
  every field: Text {
    are_values_of(values_in(details, field), held, person_of, person, field)
  }
}

spec fn is_clashing_detail(given: [Value], detail: Detail) -> Bool {
  any value in given { clashes(given, value) and detail == detail_of(value) }
}

spec fn lists_clashes(found: [Dispute], details: Map<Str, List<Value>>) -> Bool {
  every field: Text {
    every detail: Detail {
      lists(found, field, detail) == is_clashing_detail(values_in(details, field), detail)
    }
  }
}

proof fn gathered_values_suffice(
  found: [Dispute],
  details: Map<Str, List<Value>>,
  held: [Edit],
  person_of: Map<Entry, Size>,
  person: Size,
) {
  require is_gathered(details, held, person_of, person), lists_clashes(found, details)
  claim lists_disputed(found, held, person_of, person)

  prove every field: Text {
    every value: Value {
      clashes(values_in(details, field), value)
        == is_disputed(held, person_of, person, field, value)
    }
  } by {
    clashes_are_disputes(values_in(details, field), held, person_of, person, field)
  }
}

// If these entries were given any value, `last_given` finds one that no other ranks after.
proof fn last_given_ranks_last(items: [Edit], entries: [Entry], field: Text, value: Value) {
  require is_ranked(items), is_given(items, field, value), entries.has(value.entry)
  claim any last: Value {
    is_given(items, field, last)
      and entries.has(last.entry)
      and last_given(items, entries, field) == detail_of(last)
      and every other: Value {
        if is_given(items, field, other) and entries.has(other.entry) {
          not ranks_before(last.source, other.source)
        }
      }
  }

  newest = items[items.size - 1]
  if newest.change.assignment() is some(given)
      and given.field == field
      and entries.has(given.entry) {
    prove is_given(items, field, Value { source: newest, entry: given.entry, text: given.value })
  } else {
    last_given_ranks_last(items[..items.size - 1], entries, field, value)
  }
}

// The value that's shown is the latest, so nothing replaces it.
proof fn shown_value_is_open(
  history: History,
  shown: Tree,
  person: Size,
  field: Text,
  value: Value,
) {
  require withdraws_no_value(history.edits)
  require meaning.shows_entries(standing_in(history.edits), shown.people, shown.person_of)
  require meaning.shows_details(standing_in(history.edits), shown.people)
  require is_given(history.edits, field, value), shown.person_of.get(value.entry) == person
  claim any last: Value {
    is_open(history.edits, shown.person_of, person, field, last)
      and shown.people[person].details.get(field) == detail_of(last)
  }

  prove every other: Value {
    if shown.person_of.has(other.entry) {
      is_given(history.edits, field, other) == is_given(standing_in(history.edits), field, other)
    }
  }

  last_given_ranks_last(standing_in(history.edits), shown.people[person].entries, field, value)
}
