// Turns what a relative asks for into an edit, going by what their own copy holds. What the
// edit is then proved to do is in request_claims.stet.
part request_claims, proofs/requests

import ./canceling { are_canceled_by, is_canceled, keeps }
import ./disputes { is_disputed }
import ./edits { Change, Edit, EditId, Entry, Relative, ranks_before }
import ./history { History }
import ./meaning { are_joined, gives, has_unique_ids, is_added, parts, without }
import ./overrides
import ./removal { has_tie, is_gone, is_present }
import ./separation
import ./shortcut { may_close_loop }
import ./standing { is_spared, standing_in, stands }
import ./tree { Fact, Tree }
import ./values { Value }

// An entry in a request stands for the whole person that it's part of, but the edit stays with that
// entry after a separation. A choice stays with the entry that gave its value.
pub type Request =
  | add(tag: Text, name: Text)
  | set(entry: Entry, field: Text, value: Text)
  | choose(entry: Entry, field: Text, value: Text)
  | link(parent: Entry, child: Entry)
  | unlink(parent: Entry, child: Entry)
  | merge(first: Entry, second: Entry)
  | separate(first: Entry, second: Entry)
  | remove(entry: Entry)

pub type Refusal =
  | entry_exists(Entry)
  | unknown_entry(Entry)
  | removed_entry(Entry)
  | still_tied(Entry)
  | same_entry(Entry)
  | unnamed_detail
  | detail_like_link(field: Text)
  | not_disputed(entry: Entry, field: Text)
  | not_a_disputed_value
  | not_linked(parent: Entry, child: Entry)
  | not_merged(first: Entry, second: Entry)
  | would_loop(ring: List<Fact>)

pub fn entry_name(author: Str, tag: Str) -> Entry { "{author}/{tag}" }

// Fails with a Refusal if the request makes no sense on this copy. That includes a link or a merge
// that would be set aside at once, since its author is still here to be told.
pub fn edit_for(history: History, author: Relative, request: Request) -> Edit {
  claim if succeeds { is_answer(history.edits, request, result.change) }
  claim if succeeds {
    result.id.author == author
      and every held in history.edits { ranks_before(held, result) and held.id != result.id }
  }

  claim if request is :separate(first, second) and can_separate(history.edits, first, second) {
    succeeds
  }

  claim if request is :unlink(parent, child) and Tree.of(history) returns shown {
    if can_unlink(history.edits, shown.person_of, parent, child) { succeeds }
  }

  claim if request is :set(entry, field, _) {
    succeeds == (is_present(history.edits, entry) and field is not "" | "parent" | "child")
  }

  claim if request is :remove(entry) {
    succeeds == (is_present(history.edits, entry) and not has_tie(history.edits, entry))
  }

  claim if request is :choose(entry, field, text)
      and Tree.of(history) returns shown
      and shown.person_of.get(entry) is some(person) {
    succeeds == can_choose(history.edits, shown.person_of, person, field, text)
      and if succeeds {
        sets_latest_disputed(history.edits, shown.person_of, person, field, text, result.change)
      }
  }

  claim if succeeds {
    are_canceled_by(history.edits, result.cancels(), result.change)
  }

  had = values_to_replace(history, request)
  proof {
    if request is :choose(entry, field, _)
        and Tree.of(history) returns shown
        and shown.person_of.get(entry) is some(person) {
      prove is_present(history.edits, entry)
      disputes.clashes_are_disputes(had, history.edits, shown.person_of, person, field)
    }
  }

  var made = history.next_edit(author, change_for(history, author, request, had))
  made.is_choice = request is :choose(_, _, _)
  made.overrides = overrides.of(history, made.change, had)

  if may_close_loop(history, made) {
    var trial = history
    trial.add(made)
    if tree.idle_edits(trial).set_aside.first_where(aside => aside.id == made.id) is some(aside) {
      fail Refusal.would_loop(aside.ring)
    }
  }

  made
}

// A set or a choice replaces the values that this copy has for that detail of that person, and a
// removal all that it has for that entry.
pub fn values_to_replace(history: History, request: Request) -> List<Value> {
  match request {
    :set(entry, field, _) | :choose(entry, field, _) => values.of_person(history, entry, field)
    :remove(entry) => values.of_entry(history, entry)
    :add(_, _) | :link(_, _) | :unlink(_, _) | :merge(_, _) | :separate(_, _) => []
  }
}

// `had` has the values that the request would replace.
fn change_for(history: History, author: Relative, request: Request, had: [Value]) -> Change {
  proved require values.are_ranked(had)
  claim if succeeds { is_answer(history.edits, request, result) }
  claim if succeeds and request is :choose(_, field, text) {
    any value in had {
      is_latest_with(had, text, value) and result == :set(value.entry, field, text)
    }
  }

  claim if request is :separate(first, second) and can_separate(history.edits, first, second) {
    succeeds
  }

  claim if request is :unlink(parent, child) and Tree.of(history) returns shown {
    if can_unlink(history.edits, shown.person_of, parent, child) { succeeds }
  }

  claim if request is :choose(entry, _, text) and is_present(history.edits, entry) {
    succeeds == any value in had { disputes.clashes(had, value) and value.text == text }
  }

  proof {
    if request is :separate(first, second) { joined_entries_are_tied(history.edits, first, second) }
  }

  match request {
    :add(tag, name) => {
      entry = entry_name(author, tag)
      check_unused(history, entry)
      :add(entry, name)
    }
    :set(entry, field, value) => {
      check_known(history, [entry])
      check_field(field)
      :set(entry, field, value)
    }
    :choose(entry, field, value) => {
      check_known(history, [entry])
      :set(chosen_value(had, entry, field, value).entry, field, value)
    }
    :link(parent, child) => {
      check_known(history, [parent, child])
      :link(parent, child)
    }
    :unlink(parent, child) => {
      check_known(history, [parent, child])
      links = links_between(history, parent, child)
      if links.is_empty() { fail Refusal.not_linked(parent, child) }
      :unlink(parent, child, links)
    }
    :merge(first, second) => {
      check_pair(history, first, second)
      :merge(first, second)
    }
    :separate(first, second) => {
      check_pair(history, first, second)
      merges = separation.merges_between(history, first, second)
      if merges.is_empty() { fail Refusal.not_merged(first, second) }
      :separate(first, second, merges)
    }
    :remove(entry) => {
      check_known(history, [entry])
      if is_tied(history, entry) { fail Refusal.still_tied(entry) }
      :remove(entry)
    }
  }
}

// The latest of a detail's disputed values that has this text.
fn chosen_value(had: [Value], entry: Str, field: Str, text: Str) -> Value {
  proved require values.are_ranked(had)
  claim succeeds == any value in had { disputes.clashes(had, value) and value.text == text }
  claim if succeeds { is_latest_with(had, text, result) }

  open = disputes.disputed(had)
  if open.is_empty() { fail Refusal.not_disputed(entry, field) }
  open.last_where(each => each.text == text) else fail Refusal.not_a_disputed_value
}

fn has_entry(history: History, entry: Str) -> Bool {
  history.edits.any(item => item.change is :add(added, _) and added == entry)
}

// Fails with a Refusal for the first entry that the copy lacks, or that was removed.
pub fn check_known(history: History, entries: [Str]) {
  claim succeeds == every entry in entries { is_present(history.edits, entry) }

  for entry in entries {
    if not has_entry(history, entry) { fail Refusal.unknown_entry(entry) }
    if removal.is_removed(history, entry) { fail Refusal.removed_entry(entry) }
  }
}

// A removed entry's tag stays taken, but it would be confusing to be told that the entry exists.
fn check_unused(history: History, entry: Str) {
  claim succeeds == not is_added(history.edits, entry)

  if not has_entry(history, entry) { return }
  if removal.is_removed(history, entry) { fail Refusal.removed_entry(entry) }
  fail Refusal.entry_exists(entry)
}

// Whether a link or a merge names the entry, even one that's set aside or waiting.
fn is_tied(history: History, entry: Str) -> Bool {
  claim result == has_tie(history.edits, entry)

  withdrawals = standing.withdrawals(history)
  history.edits.any(item => {
    item.change is :link(a, b) | :merge(a, b)
      and (a == entry or b == entry)
      and not withdrawals.has(item.id)
  })
}

// `show` lists a person's links among their details, under these two names.
fn check_field(field: Str) {
  if field.is_empty() { fail Refusal.unnamed_detail }
  if field is "parent" | "child" { fail Refusal.detail_like_link(field) }
}

fn check_pair(history: History, first: Str, second: Str) {
  check_known(history, [first, second])
  if first == second { fail Refusal.same_entry(first) }
}

// Every link from an entry of the one person to an entry of the other, even if it's set aside.
// Within one person that would take both directions, so there the entries themselves have to match.
fn links_between(history: History, parent: Entry, child: Entry) -> List<EditId> {
  claim if Tree.of(history) returns shown {
    every id: EditId {
      result.has(id) == any item in standing_in(history.edits) {
        item.id == id and is_named_link(item, shown.person_of, parent, child)
      }
    }
  }

  person_of = tree.person_numbers(history)
  standing.of(history).filter_map(item => {
    :link(from, to) = item.change else return none
    is_match = if person_of[parent] == person_of[child] {
      from == parent and to == child
    } else {
      person_of.get(from) == person_of[parent] and person_of.get(to) == person_of[child]
    }

    if is_match { item.id } else { none }
  })
}
