// Why it's enough to look at the edits that are about an entry, to see whether it's gone.
part of removal

spec fn is_about(item: Edit, entry: Entry) -> Bool {
  match item.change {
    :add(named, _) | :set(named, _, _) | :remove(named) => named == entry
    :link(a, b) | :merge(a, b) => a == entry or b == entry
    :unlink(_, _, _) | :separate(_, _, _) => false
  }
}

spec fn are_all_about(own: [Edit], all: [Edit], entry: Entry) -> Bool {
  every item: Edit { own.has(item) == (all.has(item) and is_about(item, entry)) }
}

// The same as `is_gone`, if `own` has just the edits about an entry that has a removal.
spec fn lets_go(
  own: [Edit],
  withdrawals: Map<EditId, EditId>,
  canceled: Map<EditId, EditId>,
) -> Bool {
  (any item in own { item.change is :add(_, _) })
    and (every item in own {
      if item.change is :link(_, _) | :merge(_, _) { withdrawals.has(item.id) }
    })
    and every item in own {
      if item.change is :add(_, _) | :set(_, _, _) {
        any later in own {
          replaces(later, item) and not (later.change is :remove(_) and canceled.has(later.id))
        }
      }
    }
}

proof fn own_edits_suffice(
  all: [Edit],
  entry: Entry,
  own: [Edit],
  withdrawals: Map<EditId, EditId>,
  canceled: Map<EditId, EditId>,
) {
  require are_all_about(own, all, entry), has_removal(all, entry)
  require every id: EditId {
    withdrawals.has(id) == any item in all { item.change.withdraws().has(id) }
  }

  require every id: EditId {
    canceled.has(id) == any item in all { item.cancels().has(id) }
  }

  claim lets_go(own, withdrawals, canceled) == is_gone(all, entry)
}

// Whether the edit is held, and gives the entry a value or is a removal of it that isn't canceled.
spec fn bears_on(all: [Edit], item: Edit, entry: Entry) -> Bool {
  all.has(item)
    and item.change is :add(named, _) | :set(named, _, _) | :remove(named)
    and named == entry
    and not is_canceled(all, item)
}

pub proof fn other_edits_change_no_fate(a: [Edit], b: [Edit], entry: Entry) {
  require has_tie(a, entry) == has_tie(b, entry)
  require every item: Edit { bears_on(a, item, entry) == bears_on(b, item, entry) }
  claim is_gone(a, entry) == is_gone(b, entry)

  prove has_no_value_left(a, entry) == has_no_value_left(b, entry)
}

// Only a removal can replace the last value that keeps an entry, since a set gives one of its own.
pub proof fn untied_entry_stays(before: [Edit], after: [Edit], made: Edit, entry: Entry) {
  require after == before + [made], made.change is not :remove(_)
  require every item in before { ranks_before(item, made) }
  require is_present(before, entry), not has_tie(before, entry)
  claim not is_gone(after, entry)
}
