// Why no request but `remove` takes an entry out of its author's tree.
part of requests

proof fn joined_entries_are_tied(held: [Edit], first: Entry, second: Entry) {
  claim if first != second and are_joined(standing_in(held), first, second) {
    has_tie(held, first) and has_tie(held, second)
  }

  if not has_tie(held, first) {
    meaning.only_merges_join(standing_in(held), entry => if entry == first { 1 } else { 0 })
  } else if not has_tie(held, second) {
    meaning.only_merges_join(standing_in(held), entry => if entry == second { 1 } else { 0 })
  }
}

// A separation leaves no removal of its entries, so neither is gone.
proof fn separation_keeps_entries(
  before: [Edit],
  after: [Edit],
  made: Edit,
  first: Entry,
  second: Entry,
) {
  require after == before + [made], has_unique_ids(before)
  require made.change is :separate(a, b, _) and a == first and b == second
  require parts(standing_in(before), made.change.withdraws(), first, second)
  require are_canceled_by(before, made.cancels(), made.change)
  require is_added(standing_in(before), first), is_added(standing_in(before), second)
  claim is_added(standing_in(after), first) and is_added(standing_in(after), second)
  claim every item in standing_in(after) {
    if item.change is :merge(_, _) {
      without(standing_in(before), made.change.withdraws()).has(item)
    }
  }

  prove after.has(made) and every item in before { after.has(item) }
  prove every item in standing_in(after) {
    if item.change is :merge(_, _) {
      before.has(item)
        and stands(before, item)
        and standing_in(before).has(item)
        and not made.change.withdraws().has(item.id)
    }
  }

  prove not removal.has_removal(after, first) and not removal.has_removal(after, second)
  prove every item in standing_in(before) {
    if item.change is :add(entry, _) and (entry == first or entry == second) {
      stands(after, item) and standing_in(after).has(item)
    }
  }
}

// A merge that a separation withdraws joins its two sides. So if it names a third entry, another
// merge still ties that entry to one of the two.
proof fn third_entry_stays_merged(
  items: [Edit],
  ids: [EditId],
  first: Entry,
  second: Entry,
  merge: Edit,
  entry: Entry,
) {
  require parts(items, ids, first, second), has_unique_ids(items), entry != first, entry != second
  require items.has(merge), ids.has(merge.id)
  require merge.change is :merge(a, b) and (a == entry or b == entry)
  claim any item in items {
    item.change is :merge(a, b) and (a == entry or b == entry) and not ids.has(item.id)
  }

  rest = without(items, ids)
  if not any item in rest { item.change is :merge(a, b) and (a == entry or b == entry) } {
    meaning.only_merges_join(rest, other => if other == entry { 1 } else { 0 })
  }
}

// An edit either leaves no removal of an entry, or leaves something that holds its removals back.
proof fn entry_stays(before: [Edit], after: [Edit], made: Edit, entry: Entry) {
  require after == before + [made], has_unique_ids(before), made.change is not :remove(_)
  require every item in before { ranks_before(item, made) }
  require every item in before {
    if made.change.withdraws().has(item.id) {
      if made.change is :unlink(_, _, _) {
        item.change is :link(_, _)
      } else {
        item.change is :merge(_, _)
      }
    }
  }

  require if made.change is :separate(first, second, ids) {
    parts(standing_in(before), ids, first, second)
  }

  require are_canceled_by(before, made.cancels(), made.change), is_added(standing_in(before), entry)
  claim is_added(standing_in(after), entry)

  // Its removals are canceled, or a link or a merge still names it, or a value still keeps it.
  if keeps(before, made.change, entry) {
    prove not removal.has_removal(after, entry)
  } else if has_tie(before, entry) {
    if made.change is :separate(first, second, ids) {
      prove every merge in standing_in(before) {
        if ids.has(merge.id) and merge.change is :merge(a, b) and (a == entry or b == entry) {
          has_tie(after, entry)
        }
      } by {
        third_entry_stays_merged(standing_in(before), ids, first, second, merge, entry)
      }
    }

    prove has_tie(after, entry)
  } else {
    removal.untied_entry_stays(before, after, made, entry)
  }

  prove not is_gone(after, entry)
  prove every item in standing_in(before) {
    if item.change is :add(added, _) and added == entry {
      stands(after, item) and standing_in(after).has(item)
    }
  }
}
