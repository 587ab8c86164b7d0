// What each request is proved to do. The spec functions define the words that the claims in
// requests.stet use, and each proof after them is a rule that a relative can rely on.
part of requests

// Whether the change is the one that was asked for.
pub spec fn is_answer(held: [Edit], request: Request, change: Change) -> Bool {
  match request {
    :add(_, name) => change is :add(entry, given) and given == name and not is_added(held, entry)
    :set(entry, field, value) => change == :set(entry, field, value)
    :choose(_, field, value) =>
      change is :set(_, which, given) and which == field and given == value
    :link(parent, child) => change == :link(parent, child)
    :unlink(parent, child) =>
      change is :unlink(a, b, links) and a == parent and b == child and links.size > 0
    :merge(first, second) => change == :merge(first, second)
    :separate(first, second) => change is :separate(a, b, merges)
      and a == first
      and b == second
      and merges.size > 0
      and parts(standing_in(held), merges, first, second)
    :remove(entry) => change == :remove(entry) and not has_tie(held, entry)
  }
}

spec fn can_separate(held: [Edit], first: Entry, second: Entry) -> Bool {
  first != second
    and is_added(held, first)
    and is_added(held, second)
    and are_joined(standing_in(held), first, second)
}

// Whether the edit is a link that `unlink parent child` means. Each entry stands for its whole
// person, unless they're the same person, where only the entries can tell parent from child.
spec fn is_named_link(
  item: Edit,
  person_of: Map<Entry, Size>,
  parent: Entry,
  child: Entry,
) -> Bool {
  item.change is :link(from, to)
    and if person_of.get(parent) == person_of.get(child) {
      from == parent and to == child
    } else {
      person_of.get(from) == person_of.get(parent) and person_of.get(to) == person_of.get(child)
    }
}

spec fn can_unlink(held: [Edit], person_of: Map<Entry, Size>, parent: Entry, child: Entry) -> Bool {
  is_present(held, parent)
    and is_present(held, child)
    and any item in standing_in(held) { is_named_link(item, person_of, parent, child) }
}

spec fn can_choose(
  held: [Edit],
  person_of: Map<Entry, Size>,
  person: Size,
  field: Text,
  text: Text,
) -> Bool {
  any value: Value {
    is_disputed(held, person_of, person, field, value) and value.text == text
  }
}

// Whether the change sets this text on the entry of the latest disputed value that has it.
spec fn sets_latest_disputed(
  held: [Edit],
  person_of: Map<Entry, Size>,
  person: Size,
  field: Text,
  text: Text,
  change: Change,
) -> Bool {
  any value: Value {
    is_disputed(held, person_of, person, field, value)
      and value.text == text
      and change == :set(value.entry, field, text)
      and every other: Value {
        if is_disputed(held, person_of, person, field, other) and other.text == text {
          not ranks_before(value.source, other.source)
        }
      }
  }
}

spec fn is_latest_with(had: [Value], text: Text, value: Value) -> Bool {
  disputes.clashes(had, value) and value.text == text and every other in had {
    if disputes.clashes(had, other) and other.text == text {
      not ranks_before(value.source, other.source)
    }
  }
}

// A set or a choice replaces each value that this copy has for that detail of that person, and no
// other value of that detail, including any that the copy has yet to hear of.
pub proof fn set_replaces_what_author_had(
  history: History,
  author: Relative,
  request: Request,
  value: Value,
) {
  require every held in history.edits {
    if held.id == value.source.id { held == value.source }
  }

  claim if request is :set(entry, field, _) | :choose(entry, field, _)
      and gives(value.source, value.entry, field, value.text)
      and edit_for(history, author, request) returns made
      and Tree.of(history) returns shown
      and shown.person_of.get(entry) is some(person) {
    made.replaces_value(value.entry, value.source.id)
      == (history.edits.has(value.source) and shown.person_of.get(value.entry) == person)
  }
}

// `choose` never gives an entry a value that only another entry had.
pub proof fn choice_moves_no_value(
  history: History,
  author: Relative,
  entry: Entry,
  field: Text,
  text: Text,
) {
  claim if edit_for(history, author, :choose(entry, field, text)) returns made {
    made.change is :set(target, which, value)
      and any held in history.edits { gives(held, target, which, value) }
  }
}

// A removal replaces each value that this copy has for that entry, and no other.
pub proof fn removal_replaces_what_author_had(
  history: History,
  author: Relative,
  entry: Entry,
  field: Text,
  value: Value,
) {
  require every held in history.edits {
    if held.id == value.source.id { held == value.source }
  }

  require gives(value.source, value.entry, field, value.text)
  claim if edit_for(history, author, :remove(entry)) returns made {
    made.replaces_value(value.entry, value.source.id)
      == (history.edits.has(value.source) and value.entry == entry)
  }
}

// Once a copy has added the edit that `remove` makes, the entry is gone.
pub proof fn remove_takes_entry(before: History, after: History, made: Edit, entry: Entry) {
  require edit_for(before, made.id.author, :remove(entry)) returns answer and answer == made
  require after.edits == before.edits + [made]
  require not is_canceled(before.edits, made)
  claim if Tree.of(after) returns shown { not shown.person_of.has(entry) }

  prove is_gone(after.edits, entry)
}

// No other request takes an entry out of its author's tree.
pub proof fn only_remove_takes_entry(
  before: History,
  after: History,
  request: Request,
  made: Edit,
  entry: Entry,
) {
  require request is not :remove(_), has_unique_ids(before.edits)
  require edit_for(before, made.id.author, request) returns answer and answer == made
  require after.edits == before.edits + [made]
  claim if Tree.of(before) returns was and Tree.of(after) returns now {
    if was.person_of.has(entry) { now.person_of.has(entry) }
  }

  if Tree.of(before) returns was and was.person_of.has(entry) {
    if request is :unlink(parent, child) {
      unlink_withdraws_named_links(before, made.id.author, parent, child)
    }

    entry_stays(before.edits, after.edits, made, entry)
  }
}

// After a set or a choice, its author has no removal of its entry left to be held back.
pub proof fn set_calls_off_removals(before: History, request: Request, made: Edit) {
  require edit_for(before, made.id.author, request) returns answer and answer == made
  claim if made.change is :set(entry, _, _) {
    not removal.has_removal(before.edits + [made], entry)
  }
}

// A confirmation lists the removals that are canceled now and weren't before, and no others.
pub proof fn cancellations_are_listed(
  before: History,
  after: History,
  request: Request,
  made: Edit,
) {
  require edit_for(before, made.id.author, request) returns answer and answer == made
  require after.edits == before.edits + [made]
  claim if canceling.canceled_by(after, made) returns listed {
    every item: Edit {
      listed.has(item)
        == (before.edits.has(item)
          and is_canceled(after.edits, item)
          and not is_canceled(before.edits, item))
    }
  }
}

// `unlink` withdraws all the links that it names, and nothing else.
pub proof fn unlink_withdraws_named_links(
  history: History,
  author: Relative,
  parent: Entry,
  child: Entry,
) {
  claim if edit_for(history, author, :unlink(parent, child)) returns made
      and Tree.of(history) returns shown {
    every id: EditId {
      made.change.withdraws().has(id) == any item in standing_in(history.edits) {
        item.id == id and is_named_link(item, shown.person_of, parent, child)
      }
    }
  }
}

// Making sure that Jack isn't John's parent never costs John his son, however they're merged.
pub proof fn unlink_spares_opposite_link(
  history: History,
  author: Relative,
  parent: Entry,
  child: Entry,
  opposite: Edit,
) {
  require has_unique_ids(history.edits), history.edits.has(opposite)
  require parent != child, opposite.change == :link(child, parent)
  claim if edit_for(history, author, :unlink(parent, child)) returns made {
    not made.change.withdraws().has(opposite.id)
  }
}

// Once a copy has added the edit that `separate` makes, the two entries are different people.
pub proof fn separate_parts_entries(
  before: History,
  after: History,
  made: Edit,
  first: Entry,
  second: Entry,
) {
  require edit_for(before, made.id.author, :separate(first, second)) returns answer
    and answer == made
  require has_unique_ids(before.edits),
    is_added(standing_in(before.edits), first),
    is_added(standing_in(before.edits), second)
  require after.edits == before.edits + [made]
  claim if Tree.of(after) returns shown {
    shown.person_of.get(first) is some(one)
      and shown.person_of.get(second) is some(other)
      and one != other
  }

  left = without(standing_in(before.edits), made.change.withdraws())
  separation_keeps_entries(before.edits, after.edits, made, first, second)
  if Tree.of(after) returns shown {
    meaning.more_merges_join_more(shown.in_effect, left, first, second)
  }
}

// On any copy that comes to hold that edit and those that its author held, the tree is just what it
// would be if the merges that it withdraws had never been made, nor the removals that it cancels.
pub proof fn separate_undoes_merges(
  asker: History,
  made: Edit,
  first: Entry,
  second: Entry,
  separated: History,
  never_merged: History,
) {
  require edit_for(asker, made.id.author, :separate(first, second)) returns answer
    and answer == made
  require has_unique_ids(separated.edits), separated.edits.has(made)
  require every item in asker.edits { separated.edits.has(item) }
  require never_merged.edits == separated.edits.filter(item => is_spared(made, item))
  claim if Tree.of(separated) returns after and Tree.of(never_merged) returns before {
    identical(after, before)
  }

  tree.separation_undoes_merges(separated, never_merged, made)
}
