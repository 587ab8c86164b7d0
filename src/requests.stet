// Turns what a relative asks for into an edit, going by what their own copy holds.
part proofs/requests

import ./canceling { are_canceled_by, is_canceled, keeps }
import ./disputes { is_disputed }
import ./edits { Change, Edit, EditId, Entry, Relative, Seen, ranks_before }
import ./history { History, is_spared, standing_in, stands }
import ./meaning { are_joined, gives, has_unique_ids, is_added, parts, without }
import ./removal { has_tie, is_gone, is_present }
import ./separation
import ./shortcut { may_close_loop }
import ./tree { Fact, Tree }
import ./values { Value }

// An entry in a request stands for the whole person that it's part of, but the edit stays with that
// entry after a separation. A choice stays with the entry that gave its value.
pub type Request =
  | add(tag: Text, name: Text)
  | set(entry: Entry, field: Text, value: Text)
  | choose(entry: Entry, field: Text, value: Text)
  | link(parent: Entry, child: Entry)
  | unlink(parent: Entry, child: Entry)
  | merge(first: Entry, second: Entry)
  | separate(first: Entry, second: Entry)
  | remove(entry: Entry)

pub type Refusal =
  | entry_exists(Entry)
  | unknown_entry(Entry)
  | removed_entry(Entry)
  | still_tied(Entry)
  | same_entry(Entry)
  | unnamed_detail
  | detail_like_link(field: Text)
  | not_disputed(entry: Entry, field: Text)
  | not_a_disputed_value
  | not_linked(parent: Entry, child: Entry)
  | not_merged(first: Entry, second: Entry)
  | would_loop(ring: List<Fact>)

pub fn entry_name(author: Str, tag: Str) -> Entry { "{author}/{tag}" }

// Whether the change is the one that was asked for.
pub spec fn is_answer(held: [Edit], request: Request, change: Change) -> Bool {
  match request {
    :add(_, name) => change is :add(entry, given) and given == name and not is_added(held, entry)
    :set(entry, field, value) => change == :set(entry, field, value)
    :choose(_, field, value) =>
      change is :set(_, which, given) and which == field and given == value
    :link(parent, child) => change == :link(parent, child)
    :unlink(parent, child) =>
      change is :unlink(a, b, links) and a == parent and b == child and links.size > 0
    :merge(first, second) => change == :merge(first, second)
    :separate(first, second) => change is :separate(a, b, merges)
      and a == first
      and b == second
      and merges.size > 0
      and parts(standing_in(held), merges, first, second)
    :remove(entry) => change == :remove(entry) and not has_tie(held, entry)
  }
}

spec fn can_separate(held: [Edit], first: Entry, second: Entry) -> Bool {
  first != second
    and is_added(held, first)
    and is_added(held, second)
    and are_joined(standing_in(held), first, second)
}

// Whether the edit is a link that `unlink parent child` means. Each entry stands for its whole
// person, unless they're the same person, where only the entries can tell parent from child.
spec fn is_named_link(
  item: Edit,
  person_of: Map<Entry, Size>,
  parent: Entry,
  child: Entry,
) -> Bool {
  item.change is :link(from, to)
    and if person_of.get(parent) == person_of.get(child) {
      from == parent and to == child
    } else {
      person_of.get(from) == person_of.get(parent) and person_of.get(to) == person_of.get(child)
    }
}

spec fn can_unlink(held: [Edit], person_of: Map<Entry, Size>, parent: Entry, child: Entry) -> Bool {
  is_present(held, parent)
    and is_present(held, child)
    and any item in standing_in(held) { is_named_link(item, person_of, parent, child) }
}

spec fn can_choose(
  held: [Edit],
  person_of: Map<Entry, Size>,
  person: Size,
  field: Text,
  text: Text,
) -> Bool {
  any value: Value {
    is_disputed(held, person_of, person, field, value) and value.text == text
  }
}

// Whether the change sets this text on the entry of the latest disputed value that has it.
spec fn is_choice(
  held: [Edit],
  person_of: Map<Entry, Size>,
  person: Size,
  field: Text,
  text: Text,
  change: Change,
) -> Bool {
  any value: Value {
    is_disputed(held, person_of, person, field, value)
      and value.text == text
      and change == :set(value.entry, field, text)
      and every other: Value {
        if is_disputed(held, person_of, person, field, other) and other.text == text {
          not ranks_before(value.source, other.source)
        }
      }
  }
}

// Fails with a Refusal if the request makes no sense on this copy. That includes a link or a merge
// that would be set aside at once, since its author is still here to be told.
pub fn edit_for(history: History, author: Relative, request: Request) -> Edit {
  claim if succeeds { is_answer(history.edits, request, result.change) }
  claim if succeeds {
    result.id.author == author
      and every held in history.edits { ranks_before(held, result) and held.id != result.id }
  }

  claim if request is :separate(first, second) and can_separate(history.edits, first, second) {
    succeeds
  }

  claim if request is :unlink(parent, child) and Tree.of(history) returns shown {
    if can_unlink(history.edits, shown.person_of, parent, child) { succeeds }
  }

  claim if request is :set(entry, field, _) {
    succeeds == (is_present(history.edits, entry) and field is not "" | "parent" | "child")
  }

  claim if request is :remove(entry) {
    succeeds == (is_present(history.edits, entry) and not has_tie(history.edits, entry))
  }

  claim if request is :choose(entry, field, text)
      and Tree.of(history) returns shown
      and shown.person_of.get(entry) is some(person) {
    succeeds == can_choose(history.edits, shown.person_of, person, field, text)
      and if succeeds {
        is_choice(history.edits, shown.person_of, person, field, text, result.change)
      }
  }

  claim if succeeds {
    are_canceled_by(history.edits, result.cancels(), result.change)
  }

  had = match request {
    :set(entry, field, _) | :choose(entry, field, _) => values.of_person(history, entry, field)
    :remove(entry) => values.of_entry(history, entry)
    else => []
  }

  proof {
    if request is :choose(entry, field, _)
        and Tree.of(history) returns shown
        and shown.person_of.get(entry) is some(person) {
      prove is_present(history.edits, entry)
      disputes.clashes_are_disputes(had, history.edits, shown.person_of, person, field)
    }
  }

  var made = history.next_edit(author, change_for(history, author, request, had))
  made.is_choice = request is :choose(_, _, _)
  made.replaces =
    with_removals(values.seen(history, had), canceling.removals_to_cancel(history, made.change))

  if may_close_loop(history, made) {
    var trial = history
    trial.add(made)
    if tree.idle_edits(trial).set_aside.first_where(aside => aside.id == made.id) is some(aside) {
      fail Refusal.would_loop(aside.ring)
    }
  }

  made
}

// A set or a choice replaces each value that this copy has for that detail of that person, and no
// other value of that detail, including any that the copy has yet to hear of.
pub proof fn set_replaces_what_author_had(
  history: History,
  author: Relative,
  request: Request,
  value: Value,
) {
  require every held in history.edits {
    if held.id == value.source.id { held == value.source }
  }

  claim if request is :set(entry, field, _) | :choose(entry, field, _)
      and gives(value.source, value.entry, field, value.text)
      and edit_for(history, author, request) returns made
      and Tree.of(history) returns shown
      and shown.person_of.get(entry) is some(person) {
    made.has_seen(value.entry, value.source.id)
      == (history.edits.has(value.source) and shown.person_of.get(value.entry) == person)
  }
}

// `choose` never gives an entry a value that only another entry had.
pub proof fn choice_moves_no_value(
  history: History,
  author: Relative,
  entry: Entry,
  field: Text,
  text: Text,
) {
  claim if edit_for(history, author, :choose(entry, field, text)) returns made {
    made.change is :set(target, which, value)
      and any held in history.edits { gives(held, target, which, value) }
  }
}

// A removal replaces each value that this copy has for that entry, and no other.
pub proof fn removal_replaces_what_author_had(
  history: History,
  author: Relative,
  entry: Entry,
  field: Text,
  value: Value,
) {
  require every held in history.edits {
    if held.id == value.source.id { held == value.source }
  }

  require gives(value.source, value.entry, field, value.text)
  claim if edit_for(history, author, :remove(entry)) returns made {
    made.has_seen(value.entry, value.source.id)
      == (history.edits.has(value.source) and value.entry == entry)
  }
}

// Once a copy has added the edit that `remove` makes, the entry is gone.
pub proof fn remove_takes_entry(before: History, after: History, made: Edit, entry: Entry) {
  require edit_for(before, made.id.author, :remove(entry)) returns answer and answer == made
  require after.edits == before.edits + [made]
  require not is_canceled(before.edits, made)
  claim if Tree.of(after) returns shown { not shown.person_of.has(entry) }

  prove made.change == :remove(entry) and after.edits.has(made)
  prove is_gone(after.edits, entry)
}

// No other request takes an entry out of its author's tree.
pub proof fn only_remove_takes_entry(
  before: History,
  after: History,
  request: Request,
  made: Edit,
  entry: Entry,
) {
  require request is not :remove(_), has_unique_ids(before.edits)
  require edit_for(before, made.id.author, request) returns answer and answer == made
  require after.edits == before.edits + [made]
  claim if Tree.of(before) returns was and Tree.of(after) returns now {
    if was.person_of.has(entry) { now.person_of.has(entry) }
  }

  if Tree.of(before) returns was and was.person_of.has(entry) {
    if request is :unlink(parent, child) {
      unlink_withdraws_named_links(before, made.id.author, parent, child)
    }

    entry_stays(before.edits, after.edits, made, entry)
  }
}

// After a set or a choice, its author has no removal of its entry left to be held back.
pub proof fn set_calls_off_removals(before: History, request: Request, made: Edit) {
  require edit_for(before, made.id.author, request) returns answer and answer == made
  claim if made.change is :set(entry, _, _) {
    not removal.has_removal(before.edits + [made], entry)
  }
}

// A confirmation lists the removals that are canceled now and weren't before, and no others.
pub proof fn cancellations_are_listed(
  before: History,
  after: History,
  request: Request,
  made: Edit,
) {
  require edit_for(before, made.id.author, request) returns answer and answer == made
  require after.edits == before.edits + [made]
  claim if canceling.canceled_by(after, made) returns listed {
    every item: Edit {
      listed.has(item)
        == (before.edits.has(item)
          and is_canceled(after.edits, item)
          and not is_canceled(before.edits, item))
    }
  }
}

// `unlink` withdraws all the links that it names, and nothing else.
pub proof fn unlink_withdraws_named_links(
  history: History,
  author: Relative,
  parent: Entry,
  child: Entry,
) {
  claim if edit_for(history, author, :unlink(parent, child)) returns made
      and Tree.of(history) returns shown {
    every id: EditId {
      made.change.withdraws().has(id) == any item in standing_in(history.edits) {
        item.id == id and is_named_link(item, shown.person_of, parent, child)
      }
    }
  }
}

// Making sure that Jack isn't John's parent never costs John his son, however they're merged.
pub proof fn unlink_spares_opposite_link(
  history: History,
  author: Relative,
  parent: Entry,
  child: Entry,
  opposite: Edit,
) {
  require has_unique_ids(history.edits), history.edits.has(opposite)
  require parent != child, opposite.change == :link(child, parent)
  claim if edit_for(history, author, :unlink(parent, child)) returns made {
    not made.change.withdraws().has(opposite.id)
  }
}

// Once a copy has added the edit that `separate` makes, the two entries are different people.
pub proof fn separate_parts_entries(
  before: History,
  after: History,
  made: Edit,
  first: Entry,
  second: Entry,
) {
  require edit_for(before, made.id.author, :separate(first, second)) returns answer
    and answer == made
  require has_unique_ids(before.edits),
    is_added(standing_in(before.edits), first),
    is_added(standing_in(before.edits), second)
  require after.edits == before.edits + [made]
  claim if Tree.of(after) returns shown {
    shown.person_of.get(first) is some(one)
      and shown.person_of.get(second) is some(other)
      and one != other
  }

  left = without(standing_in(before.edits), made.change.withdraws())
  separation_keeps_entries(before.edits, after.edits, made, first, second)
  if Tree.of(after) returns shown {
    meaning.more_merges_join_more(shown.in_effect, left, first, second)
  }
}

// On any copy that comes to hold that edit and those that its author held, the tree is just what it
// would be if the merges that it withdraws had never been made, nor the removals that it cancels.
pub proof fn separate_undoes_merges(
  asker: History,
  made: Edit,
  first: Entry,
  second: Entry,
  separated: History,
  never_merged: History,
) {
  require edit_for(asker, made.id.author, :separate(first, second)) returns answer
    and answer == made
  require has_unique_ids(separated.edits), separated.edits.has(made)
  require every item in asker.edits { separated.edits.has(item) }
  require never_merged.edits == separated.edits.filter(item => is_spared(made, item))
  claim if Tree.of(separated) returns after and Tree.of(never_merged) returns before {
    identical(after, before)
  }

  tree.separation_undoes_merges(separated, never_merged, made)
}

// `had` has the values that the request would replace.
fn change_for(history: History, author: Relative, request: Request, had: [Value]) -> Change {
  proved require values.are_ranked(had)
  claim if succeeds { is_answer(history.edits, request, result) }
  claim if succeeds and request is :choose(_, field, text) {
    any value in had {
      is_latest_with(had, text, value) and result == :set(value.entry, field, text)
    }
  }

  claim if request is :separate(first, second) and can_separate(history.edits, first, second) {
    succeeds
  }

  claim if request is :unlink(parent, child) and Tree.of(history) returns shown {
    if can_unlink(history.edits, shown.person_of, parent, child) { succeeds }
  }

  claim if request is :choose(entry, _, text) and is_present(history.edits, entry) {
    succeeds == any value in had { disputes.clashes(had, value) and value.text == text }
  }

  proof {
    if request is :separate(first, second) { joined_entries_are_tied(history.edits, first, second) }
  }

  match request {
    :add(tag, name) => {
      entry = entry_name(author, tag)
      if has_entry(history, entry) {
        check_known(history, [entry])
        fail Refusal.entry_exists(entry)
      }

      :add(entry, name)
    }
    :set(entry, field, value) => {
      check_known(history, [entry])
      check_field(field)
      :set(entry, field, value)
    }
    :choose(entry, field, value) => {
      check_known(history, [entry])
      :set(chosen_value(had, entry, field, value).entry, field, value)
    }
    :link(parent, child) => {
      check_known(history, [parent, child])
      :link(parent, child)
    }
    :unlink(parent, child) => {
      check_known(history, [parent, child])
      links = links_between(history, parent, child)
      if links.is_empty() { fail Refusal.not_linked(parent, child) }
      :unlink(parent, child, links)
    }
    :merge(first, second) => {
      check_pair(history, first, second)
      :merge(first, second)
    }
    :separate(first, second) => {
      check_pair(history, first, second)
      merges = separation.merges_between(history, first, second)
      if merges.is_empty() { fail Refusal.not_merged(first, second) }
      :separate(first, second, merges)
    }
    :remove(entry) => {
      check_known(history, [entry])
      if is_tied(history, entry) { fail Refusal.still_tied(entry) }
      :remove(entry)
    }
  }
}

spec fn is_latest_with(had: [Value], text: Text, value: Value) -> Bool {
  disputes.clashes(had, value) and value.text == text and every other in had {
    if disputes.clashes(had, other) and other.text == text {
      not ranks_before(value.source, other.source)
    }
  }
}

// The latest of a detail's disputed values that has this text.
fn chosen_value(had: [Value], entry: Str, field: Str, text: Str) -> Value {
  proved require values.are_ranked(had)
  claim succeeds == any value in had { disputes.clashes(had, value) and value.text == text }
  claim if succeeds { is_latest_with(had, text, result) }

  open = disputes.disputed(had)
  if open.is_empty() { fail Refusal.not_disputed(entry, field) }
  open.last_where(each => each.text == text) else fail Refusal.not_a_disputed_value
}

fn has_entry(history: History, entry: Str) -> Bool {
  history.edits.any(item => item.change is :add(added, _) and added == entry)
}

// Fails with a Refusal for the first entry that the copy lacks, or that was removed.
pub fn check_known(history: History, entries: [Str]) {
  claim succeeds == every entry in entries { is_present(history.edits, entry) }

  for entry in entries {
    if not has_entry(history, entry) { fail Refusal.unknown_entry(entry) }
    if removal.is_removed(history, entry) { fail Refusal.removed_entry(entry) }
  }
}

// Whether a link or a merge names the entry, even one that's set aside or waiting.
fn is_tied(history: History, entry: Str) -> Bool {
  claim result == has_tie(history.edits, entry)

  withdrawals = history.withdrawals()
  history.edits.any(item => {
    item.change is :link(a, b) | :merge(a, b)
      and (a == entry or b == entry)
      and not withdrawals.has(item.id)
  })
}

// `show` lists a person's links among their details, under these two names.
fn check_field(field: Str) {
  if field.is_empty() { fail Refusal.unnamed_detail }
  if field is "parent" | "child" { fail Refusal.detail_like_link(field) }
}

fn check_pair(history: History, first: Str, second: Str) {
  check_known(history, [first, second])
  if first == second { fail Refusal.same_entry(first) }
}

// Every link from an entry of the one person to an entry of the other, even if it's set aside.
// Within one person that would take both directions, so there the entries themselves have to match.
fn links_between(history: History, parent: Entry, child: Entry) -> List<EditId> {
  claim if Tree.of(history) returns shown {
    every id: EditId {
      result.has(id) == any item in standing_in(history.edits) {
        item.id == id and is_named_link(item, shown.person_of, parent, child)
      }
    }
  }

  person_of = tree.person_numbers(history)
  history.standing().filter_map(item => {
    :link(from, to) = item.change else return none
    is_match = if person_of[parent] == person_of[child] {
      from == parent and to == child
    } else {
      person_of.get(from) == person_of[parent] and person_of.get(to) == person_of[child]
    }

    if is_match { item.id } else { none }
  })
}

fn with_removals(seen: Frozen<Seen>?, removals: List<EditId>) -> Frozen<Seen>? {
  if removals.is_empty() { return seen }
  Frozen.of(
    if seen is some(record) { Seen { ..record.value, removals } } else { Seen { removals } }
  )
}
