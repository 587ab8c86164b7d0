// Which entries have been removed. A removal gives way to what its author didn't know of, since no
// link or merge may be dropped unless it closes a loop, and no value unless someone replaced it.
part proofs/removal

import ./canceling { is_canceled }
import ./edits { Edit, EditId, Entry, ranks_before }
import ./history { History }
import ./meaning { is_added }
import ./standing { standing_in, stands }
import ./tree { Tree }

// What has come of an entry's removals.
pub type Fate =
  | waiting                // The entry hasn't arrived.
  | held_back(by: EditId)  // This is the latest edit that keeps the entry.
  | removed(by: EditId)    // This is the latest removal.

pub spec fn has_removal(all: [Edit], entry: Entry) -> Bool {
  any item in all { item.change == :remove(entry) and not is_canceled(all, item) }
}

// Whether a link or a merge names the entry, and hasn't been withdrawn.
pub spec fn has_tie(all: [Edit], entry: Entry) -> Bool {
  any item in all {
    item.change is :link(a, b) | :merge(a, b)
      and (a == entry or b == entry)
      and every other in all { not other.change.withdraws().has(item.id) }
  }
}

// Whether the edit's value is replaced by a removal of its entry, or by a set on that entry.
pub spec fn is_superseded(all: [Edit], item: Edit, entry: Entry, field: Text) -> Bool {
  any later in all {
    ranks_before(item, later) and later.replaces_value(entry, item.id) and match later.change {
      :remove(named) => named == entry and not is_canceled(all, later)
      :set(named, which, _) => named == entry and which == field
      else => false
    }
  }
}

spec fn has_no_value_left(all: [Edit], entry: Entry) -> Bool {
  every item in all {
    if item.change.assignment() is some(given) and given.entry == entry {
      is_superseded(all, item, entry, given.field)
    }
  }
}

pub spec fn is_gone(all: [Edit], entry: Entry) -> Bool {
  is_added(all, entry)
    and has_removal(all, entry)
    and not has_tie(all, entry)
    and has_no_value_left(all, entry)
}

pub spec fn is_present(all: [Edit], entry: Entry) -> Bool {
  is_added(all, entry) and not is_gone(all, entry)
}

// On any copy, whenever it arrives, a removal makes no difference to which other entries are shown.
pub proof fn removal_spares_other_entries(
  without: History,
  with_it: History,
  made: Edit,
  other: Entry,
) {
  require made.change is :remove(entry) and entry != other
  require every item: Edit {
    with_it.edits.has(item) == (without.edits.has(item) or item == made)
  }

  claim if Tree.of(without) returns before and Tree.of(with_it) returns after {
    after.person_of.has(other) == before.person_of.has(other)
  }

  other_edits_change_no_fate(without.edits, with_it.edits, other)
  prove every item in without.edits {
    if item.change is :add(entry, _) and entry == other {
      stands(without.edits, item) == stands(with_it.edits, item)
    }
  }

  prove is_added(standing_in(without.edits), other) == is_added(standing_in(with_it.edits), other)
}

// No removal costs anyone a link or a merge: the entries that it names are shown once they've
// arrived. This supposes that nothing has withdrawn their `add`.
pub proof fn tied_entries_are_shown(history: History, added: Edit, entry: Entry) {
  require history.edits.has(added), added.change is :add(named, _) and named == entry
  require every item in history.edits { not item.change.withdraws().has(added.id) }
  claim if Tree.of(history) returns shown {
    every item in standing_in(history.edits) {
      if item.change is :link(a, b) | :merge(a, b) and (a == entry or b == entry) {
        shown.person_of.has(entry)
      }
    }
  }
}

// The removals that haven't been canceled, of the entries that pass the test.
pub fn of_entries(history: History, is_wanted: fn(Str) -> Bool) -> List<Edit> {
  claim every item: Edit {
    result.has(item)
      == (history.edits.has(item)
        and item.change is :remove(entry)
        and is_wanted(entry)
        and not is_canceled(history.edits, item))
  }

  all = history.edits.filter(item => item.change is :remove(entry) and is_wanted(entry))
  if all.is_empty() { return [] }
  canceled = canceling.cancellations(history)
  all.filter(item => not canceled.has(item.id))
}

// The fate of each entry that has a removal that hasn't been canceled.
pub fn fates(history: History) -> Map<Entry, Fate> {
  claim every entry: Entry {
    (result.get(entry) is some(:removed(_))) == is_gone(history.edits, entry)
  }

  entries = Set.of(
    of_entries(history, _ => true)
      .filter_map(item => if item.change is :remove(entry) { Text(entry) } else { none })
  )
  prove every entry: Entry { entries.has(entry) == has_removal(history.edits, entry) }
  if entries.is_empty() { return Map() }

  withdrawals = standing.withdrawals(history)
  canceled = canceling.cancellations(history)
  var found = Map<Entry, Fate>()
  gathered = edits_about(history, entries)
  for entry, own in gathered {
    invariant every done: Entry {
      (found.get(done) is some(:removed(_)))
        == (not _rest.has(done) and is_gone(history.edits, done))
    }

    proof own_edits_suffice(history.edits, entry, own, withdrawals, canceled)
    found[entry] = fate_of(own, withdrawals, canceled)
  }

  found
}

fn edits_about(history: History, entries: Set<Entry>) -> Map<Entry, List<Edit>> {
  claim every entry: Entry { result.has(entry) == entries.has(entry) }
  claim every entry, own in result { are_all_about(own, history.edits, entry) }

  var found = Map.of(entries.keys(), entry => (entry, List<Edit>()))
  for at, item in history.edits {
    invariant every entry: Entry { found.has(entry) == entries.has(entry) }
    invariant every entry, own in found { are_all_about(own, history.edits[..at], entry) }

    subjects = item.change.subjects()
    for index, subject in subjects {
      invariant every entry: Entry { found.has(entry) == entries.has(entry) }
      invariant every entry, own in found {
        every other: Edit {
          own.has(other)
            == (history.edits[..at].has(other) and is_about(other, entry)
              or other == item and subjects[..index].has(entry))
        }
      }

      if edit found.get(subject) is some(own) { own.push(item) }
    }
  }

  found
}

// Whether one entry is gone. This is quicker than finding the fates of all.
pub fn is_removed(history: History, entry: Str) -> Bool {
  claim result == is_gone(history.edits, entry)

  if of_entries(history, named => named == entry).is_empty() { return false }
  own = history.edits.filter(item => item.change.subjects().has(entry))
  withdrawals = standing.withdrawals(history)
  canceled = canceling.cancellations(history)
  proof own_edits_suffice(history.edits, entry, own, withdrawals, canceled)
  fate_of(own, withdrawals, canceled) is :removed(_)
}

// `about` has the edits that are about one entry, in order of rank, and one of them removes it.
fn fate_of(about: [Edit], withdrawals: Map<EditId, EditId>, canceled: Map<EditId, EditId>) -> Fate {
  claim (result is :removed(_)) == lets_go(about, withdrawals, canceled)

  own = about.filter(item => not (item.change is :remove(_) and canceled.has(item.id)))
  if not own.any(item => item.change is :add(_, _)) { return :waiting }

  keeper = own.last_where(item => match item.change {
    :link(_, _) | :merge(_, _) => not withdrawals.has(item.id)
    // This looks from the end, where the removal usually is.
    :add(_, _) | :set(_, _, _) => own.last_where(later => replaces(later, item)) is none
    :unlink(_, _, _) | :separate(_, _, _) | :remove(_) => false
  })

  if keeper is some(item) { return :held_back(item.id) }
  latest = own.last_where(item => item.change is :remove(_)) else panic("the entry has a removal")
  :removed(latest.id)
}

// Whether an edit replaces the value that an earlier one gave to the same entry.
fn replaces(later: Edit, item: Edit) -> Bool {
  item.change.assignment() is some(given)
    and (later.change is :remove(_) or later.change is :set(_, field, _) and field == given.field)
    and ranks_before(item, later)
    and later.replaces_value(given.entry, item.id)
}
