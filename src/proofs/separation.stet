// Why the merges that `pick_merges` picks are the ones that part two entries.
part of separation

// Whether the sets in `people` are the groups that the spared merges make.
spec fn tracks(people: UnionFind, numbers: Map<Entry, Size>, spared: [Edit]) -> Bool {
  (every _, number in numbers { number < numbers.size })
    and (every k: Size {
      people.smallest_in_set(k) == k or 0 <= people.smallest_in_set(k) < k < numbers.size
    })
    and (every k: Size {
      people.smallest_in_set(people.smallest_in_set(k)) == people.smallest_in_set(k)
    })
    and every a: Entry {
      every b: Entry {
        are_joined(spared, a, b)
          == (a == b
            or numbers.get(a) is some(x)
              and numbers.get(b) is some(y)
              and people.smallest_in_set(x) == people.smallest_in_set(y))
      }
    }
}

// Whether the edit merges an entry of the one group with an entry of the other.
spec fn bridges(spared: [Edit], item: Edit, first: Entry, second: Entry) -> Bool {
  item.change is :merge(a, b)
    and (are_joined(spared, first, a) and are_joined(spared, b, second)
      or are_joined(spared, first, b) and are_joined(spared, a, second))
}

// Whether each merge so far has been spared, or picked because it bridges the two groups.
spec fn is_divided(
  done: [Edit],
  spared: [Edit],
  picked: [EditId],
  first: Entry,
  second: Entry,
) -> Bool {
  (every item in done { spared.has(item) or picked.has(item.id) })
    and (every item in spared { done.has(item) })
    and every id in picked {
      any item in done { item.id == id and bridges(spared, item, first, second) }
    }
}

proof fn picked_merges_part(
  merges: [Edit],
  spared: [Edit],
  picked: [EditId],
  first: Entry,
  second: Entry,
) {
  require is_divided(merges, spared, picked, first, second), not are_joined(spared, first, second)
  claim parts(merges, picked, first, second)

  rest = without(merges, picked)
  meaning.more_merges_join_more(rest, spared, first, second)
  meaning.merges_join(spared)
  if has_unique_ids(merges) {
    // A spared merge is no bridge, so it wasn't picked too, and is among those that are left.
    prove every item in spared { not bridges(spared, item, first, second) }
    prove every item in merges {
      if picked.has(item.id) { are_joined(rest + [item], first, second) }
    } by {
      meaning.more_merges_join_more(spared + [item], rest + [item], first, second)
    }
  }
}

// Neither the order of the merges nor the other edits make any difference.
proof fn only_merges_matter(
  merges: [Edit],
  items: [Edit],
  ids: [EditId],
  first: Entry,
  second: Entry,
) {
  require every item in merges { items.has(item) }
  require every item in items {
    if item.change is :merge(_, _) { merges.has(item) }
  }

  require parts(merges, ids, first, second)
  claim parts(items, ids, first, second)
  claim if ids.size == 0 { not are_joined(items, first, second) }

  meaning.more_merges_join_more(without(items, ids), without(merges, ids), first, second)

  if has_unique_ids(items) {
    prove has_unique_ids(merges)
    prove every item in items {
      if ids.has(item.id) { are_joined(without(items, ids) + [item], first, second) }
    } by {
      prove merges.has(item)
      meaning.more_merges_join_more(
        without(merges, ids) + [item],
        without(items, ids) + [item],
        first,
        second,
      )
    }
  }
}
