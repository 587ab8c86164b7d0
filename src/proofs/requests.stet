// Why the merges that `pick_merges` picks are the ones that part two entries.
part of requests

// Whether the sets in `people` are the groups that the spared merges make.
spec fn tracks(people: UnionFind, numbers: Map<Entry, Size>, spared: [Edit]) -> Bool {
  (every _, number in numbers { number < numbers.size })
    and (every k: Size {
      people.smallest_in_set(k) == k or 0 <= people.smallest_in_set(k) < k < numbers.size
    })
    and (every k: Size {
      people.smallest_in_set(people.smallest_in_set(k)) == people.smallest_in_set(k)
    })
    and every a: Entry {
      every b: Entry {
        are_joined(spared, a, b)
          == (a == b
            or numbers.get(a) is some(x)
              and numbers.get(b) is some(y)
              and people.smallest_in_set(x) == people.smallest_in_set(y))
      }
    }
}

// Whether the edit merges an entry of the one group with an entry of the other.
spec fn bridges(spared: [Edit], item: Edit, first: Entry, second: Entry) -> Bool {
  item.change is :merge(a, b)
    and (are_joined(spared, first, a) and are_joined(spared, b, second)
      or are_joined(spared, first, b) and are_joined(spared, a, second))
}

// Whether each merge so far has been spared, or picked because it bridges the two groups.
spec fn is_divided(
  done: [Edit],
  spared: [Edit],
  picked: [EditId],
  first: Entry,
  second: Entry,
) -> Bool {
  (every item in done { spared.has(item) or picked.has(item.id) })
    and (every item in spared { done.has(item) })
    and every id in picked {
      any item in done { item.id == id and bridges(spared, item, first, second) }
    }
}

proof fn picked_merges_part(
  merges: [Edit],
  spared: [Edit],
  picked: [EditId],
  first: Entry,
  second: Entry,
) {
  require is_divided(merges, spared, picked, first, second), not are_joined(spared, first, second)
  claim parts(merges, picked, first, second)

  rest = without(merges, picked)
  meaning.more_merges_join_more(rest, spared, first, second)
  meaning.merges_join(spared)
  if has_unique_ids(merges) {
    // A spared merge is no bridge, so it wasn't picked too, and is among those that are left.
    prove every item in spared { not bridges(spared, item, first, second) }
    prove every item in merges {
      if picked.has(item.id) { are_joined(rest + [item], first, second) }
    } by {
      meaning.more_merges_join_more(spared + [item], rest + [item], first, second)
    }
  }
}

// Neither the order of the merges nor the other edits make any difference.
proof fn only_merges_matter(
  merges: [Edit],
  items: [Edit],
  ids: [EditId],
  first: Entry,
  second: Entry,
) {
  require every item in merges { items.has(item) }
  require every item in items {
    if item.change is :merge(_, _) { merges.has(item) }
  }

  require parts(merges, ids, first, second)
  claim parts(items, ids, first, second)
  claim if ids.size == 0 { not are_joined(items, first, second) }

  meaning.more_merges_join_more(without(items, ids), without(merges, ids), first, second)

  if has_unique_ids(items) {
    prove has_unique_ids(merges)
    prove every item in items {
      if ids.has(item.id) { are_joined(without(items, ids) + [item], first, second) }
    } by {
      prove merges.has(item)
      meaning.more_merges_join_more(
        without(merges, ids) + [item],
        without(items, ids) + [item],
        first,
        second,
      )
    }
  }
}

proof fn joined_entries_are_tied(held: [Edit], first: Entry, second: Entry) {
  claim if first != second and are_joined(standing_in(held), first, second) {
    has_tie(held, first) and has_tie(held, second)
  }

  if not has_tie(held, first) {
    meaning.only_merges_join(standing_in(held), entry => if entry == first { 1 } else { 0 })
  } else if not has_tie(held, second) {
    meaning.only_merges_join(standing_in(held), entry => if entry == second { 1 } else { 0 })
  }
}

// A separation leaves no removal of its entries, so neither is gone.
proof fn separation_keeps_entries(
  before: [Edit],
  after: [Edit],
  made: Edit,
  first: Entry,
  second: Entry,
) {
  require after == before + [made], has_unique_ids(before)
  require made.change is :separate(a, b, _) and a == first and b == second
  require parts(standing_in(before), made.change.withdraws(), first, second)
  require are_canceled_by(before, made.cancels(), made.change)
  require is_added(standing_in(before), first), is_added(standing_in(before), second)
  claim is_added(standing_in(after), first) and is_added(standing_in(after), second)
  claim every item in standing_in(after) {
    if item.change is :merge(_, _) {
      without(standing_in(before), made.change.withdraws()).has(item)
    }
  }

  prove after.has(made) and every item in before { after.has(item) }
  prove every item in standing_in(after) {
    if item.change is :merge(_, _) {
      before.has(item)
        and stands(before, item)
        and standing_in(before).has(item)
        and not made.change.withdraws().has(item.id)
    }
  }

  prove not removal.has_removal(after, first) and not removal.has_removal(after, second)
  prove every item in standing_in(before) {
    if item.change is :add(entry, _) and (entry == first or entry == second) {
      stands(after, item) and standing_in(after).has(item)
    }
  }
}

// A merge that a separation withdraws joins its two sides. So if it names a third entry, another
// merge still ties that entry to one of the two.
proof fn third_entry_stays_merged(
  items: [Edit],
  ids: [EditId],
  first: Entry,
  second: Entry,
  merge: Edit,
  entry: Entry,
) {
  require parts(items, ids, first, second), has_unique_ids(items), entry != first, entry != second
  require items.has(merge), ids.has(merge.id)
  require merge.change is :merge(a, b) and (a == entry or b == entry)
  claim any item in items {
    item.change is :merge(a, b) and (a == entry or b == entry) and not ids.has(item.id)
  }

  rest = without(items, ids)
  if not any item in rest { item.change is :merge(a, b) and (a == entry or b == entry) } {
    meaning.only_merges_join(rest, other => if other == entry { 1 } else { 0 })
  }
}

// An edit either leaves no removal of an entry, or leaves something that holds its removals back.
proof fn entry_stays(before: [Edit], after: [Edit], made: Edit, entry: Entry) {
  require after == before + [made], has_unique_ids(before), made.change is not :remove(_)
  require every item in before { ranks_before(item, made) }
  require every item in before {
    if made.change.withdraws().has(item.id) {
      if made.change is :unlink(_, _, _) {
        item.change is :link(_, _)
      } else {
        item.change is :merge(_, _)
      }
    }
  }

  require if made.change is :separate(first, second, ids) {
    parts(standing_in(before), ids, first, second)
  }

  require are_canceled_by(before, made.cancels(), made.change), is_added(standing_in(before), entry)
  claim is_added(standing_in(after), entry)

  prove not is_gone(before, entry)

  // Its removals are canceled, or a link or a merge still names it, or a value still keeps it.
  if keeps(before, made.change, entry) {
    prove not removal.has_removal(after, entry)
  } else if has_tie(before, entry) {
    if made.change is :separate(first, second, ids) {
      prove every merge in standing_in(before) {
        if ids.has(merge.id) and merge.change is :merge(a, b) and (a == entry or b == entry) {
          has_tie(after, entry)
        }
      } by {
        third_entry_stays_merged(standing_in(before), ids, first, second, merge, entry)
      }
    }

    prove has_tie(after, entry)
  } else {
    removal.untied_entry_stays(before, after, made, entry)
  }

  prove not is_gone(after, entry)
  prove every item in standing_in(before) {
    if item.change is :add(added, _) and added == entry {
      stands(after, item) and standing_in(after).has(item)
    }
  }
}
