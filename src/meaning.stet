// What a list of edits means, in the words that the claims on a tree use. None of this is run.
import ./edits { Edit, EditId, Entry, ranks_before }
import ./tree { Detail, Fact, Person, SetAside }

pub spec fn is_added(items: [Edit], entry: Entry) -> Bool {
  any item in items { item.change is :add(added, _) and added == entry }
}

// Whether the edit names an entry that hasn't arrived.
pub spec fn has_to_wait(items: [Edit], item: Edit) -> Bool {
  match item.change {
    :set(entry, _, _) | :remove(entry) => not is_added(items, entry)
    :link(a, b) | :merge(a, b) => not is_added(items, a) or not is_added(items, b)
    :add(_, _) | :unlink(_, _, _) | :separate(_, _, _) => false
  }
}

// Whether the edit is the link or the merge that the fact says it is. A merge reads both ways.
pub spec fn states(item: Edit, fact: Fact) -> Bool {
  item.id == fact.source and match item.change {
    :link(a, b) => fact.bond == :parent_of and fact.from == a and fact.to == b
    :merge(a, b) =>
      fact.bond == :same_as and (fact.from == a and fact.to == b or fact.from == b and fact.to == a)
    else => false
  }
}

// Whether the ring starts with this edit, comes back to its start by earlier edits that are in
// effect, and passes from a parent to a child on the way.
pub spec fn is_real_loop(ring: [Fact], item: Edit, in_effect: [Edit]) -> Bool {
  ring.size > 0
    and states(item, ring[0])
    and (every at in 1..ring.size {
      any earlier in in_effect { ranks_before(earlier, item) and states(earlier, ring[at]) }
    })
    and (every at in 1..ring.size { ring[at - 1].to == ring[at].from })
    and ring[ring.size - 1].to == ring[0].from
    and any fact in ring { fact.bond == :parent_of }
}

pub spec fn explains(aside: SetAside, item: Edit, in_effect: [Edit]) -> Bool {
  aside.id == item.id and not in_effect.has(item) and is_real_loop(aside.ring, item, in_effect)
}

// Whether each edit is waiting for an entry, is in effect, or is set aside for a real loop.
pub spec fn accounts_for(
  items: [Edit],
  in_effect: [Edit],
  set_aside: [SetAside],
  waiting: [EditId],
) -> Bool {
  (every item in items {
    if has_to_wait(items, item) {
      waiting.has(item.id)
    } else {
      in_effect.has(item) or any aside in set_aside { explains(aside, item, in_effect) }
    }
  })
    and (every item in in_effect { items.has(item) and not has_to_wait(items, item) })
    and (every aside in set_aside {
      any item in items {
        explains(aside, item, in_effect) and not has_to_wait(items, item)
      }
    })
    and every id in waiting {
      any item in items { item.id == id and has_to_wait(items, item) }
    }
}

// The entry that stands for this one's group, if each merge in turn joins two groups.
spec fn group_of(items: [Edit], entry: Entry) -> Entry {
  last = items.last() else return entry
  earlier = items[..items.size - 1]
  group = group_of(earlier, entry)
  if last.change is :merge(a, b) and group == group_of(earlier, b) {
    group_of(earlier, a)
  } else {
    group
  }
}

// Whether a chain of these merges leads from one entry to the other. The next two lemmas pin this
// down from both sides.
pub spec fn are_joined(items: [Edit], a: Entry, b: Entry) -> Bool {
  group_of(items, a) == group_of(items, b)
}

pub proof fn merges_join(items: [Edit]) {
  claim every item in items {
    if item.change is :merge(a, b) { are_joined(items, a, b) }
  }

  if items.size > 0 { merges_join(items[..items.size - 1]) }
}

// Entries that are joined get the same mark, if the two entries of each merge do.
pub proof fn only_merges_join(items: [Edit], mark: fn(Entry) -> Int) {
  require every item in items {
    if item.change is :merge(a, b) { mark(a) == mark(b) }
  }

  claim every entry: Entry { mark(group_of(items, entry)) == mark(entry) }

  if items.size > 0 { only_merges_join(items[..items.size - 1], mark) }
}

pub proof fn more_merges_join_more(few: [Edit], more: [Edit], first: Entry, second: Entry) {
  require every item in few {
    if item.change is :merge(_, _) { more.has(item) }
  }

  claim if are_joined(few, first, second) { are_joined(more, first, second) }

  merges_join(more)

  // None of the few merges leads out of the group that `first` has among the others.
  only_merges_join(few, entry => if are_joined(more, first, entry) { 1 } else { 0 })
}

pub proof fn one_more_merge(items: [Edit], item: Edit, a: Entry, b: Entry) {
  require item.change == :merge(a, b)
  claim every x: Entry {
    every y: Entry {
      are_joined(items + [item], x, y)
        == (are_joined(items, x, y)
          or are_joined(items, x, a) and are_joined(items, b, y)
          or are_joined(items, x, b) and are_joined(items, a, y))
    }
  }
}

// Whether each entry that was added belongs to just one person, and each person has an entry.
pub spec fn shows_entries(items: [Edit], people: [Person], person_of: Map<Entry, Size>) -> Bool {
  (every entry: Entry { person_of.has(entry) == is_added(items, entry) })
    and (every _, at in person_of { at < people.size })
    and every at, person in people {
      person.entries.size > 0
        and every entry: Entry { person.entries.has(entry) == (person_of.get(entry) == at) }
    }
}

// Whether two entries are one person just when a chain of these merges joins them.
pub spec fn shows_merges(in_effect: [Edit], person_of: Map<Entry, Size>) -> Bool {
  every a, first in person_of {
    every b, second in person_of { (first == second) == are_joined(in_effect, a, b) }
  }
}

// Whether the edit links an entry of the one person to an entry of the other.
pub spec fn links(item: Edit, person_of: Map<Entry, Size>, parent: Size, child: Size) -> Bool {
  item.change is :link(a, b) and person_of.get(a) == parent and person_of.get(b) == child
}

// Whether one person is a parent of another just when one of these edits links them.
pub spec fn shows_links(in_effect: [Edit], people: [Person], person_of: Map<Entry, Size>) -> Bool {
  every child, person in people {
    every parent: Size {
      person.parents.has(parent) == any item in in_effect { links(item, person_of, parent, child) }
    }
  }
}

// Whether the edit gives this text to this entry, as the value of this detail.
pub spec fn gives(item: Edit, entry: Entry, field: Text, text: Text) -> Bool {
  item.change == :set(entry, field, text) or field == "name" and item.change == :add(entry, text)
}

// The last value that these edits give to this field of any of these entries.
pub spec fn last_given(items: [Edit], entries: [Entry], field: Text) -> Detail? {
  last = items.last() else return none
  match last.change {
    :add(entry, value) if field == "name" and entries.has(entry) => Detail {
      value,
      source: last.id,
    }
    :set(entry, which, value) if field == which and entries.has(entry) => Detail {
      value,
      source: last.id,
    }
    else => last_given(items[..items.size - 1], entries, field)
  }
}

// Whether each person has the last value that was given to any of their own entries, and no other.
pub spec fn shows_details(items: [Edit], people: [Person]) -> Bool {
  every person in people {
    every field: Text {
      person.details.get(field) == last_given(items, person.entries, field)
    }
  }
}

// Whether withdrawing these ids parts the two entries. They have to be merges, the merges that are
// left mustn't join the two, and sparing any one of them would.
pub spec fn parts(items: [Edit], ids: [EditId], first: Entry, second: Entry) -> Bool {
  (every id in ids {
    any item in items { item.id == id and item.change is :merge(_, _) }
  })
    and not are_joined(without(items, ids), first, second)
    and if has_unique_ids(items) {
      every item in items {
        if ids.has(item.id) { are_joined(without(items, ids) + [item], first, second) }
      }
    }
}

pub spec fn without(items: [Edit], ids: [EditId]) -> [Edit] {
  items.filter(item => not ids.has(item.id))
}

pub spec fn has_unique_ids(items: [Edit]) -> Bool {
  every a in items {
    every b in items {
      if a.id == b.id { a == b }
    }
  }
}
