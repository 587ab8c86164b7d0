// Why one search finds a merge group, and another shows that no loop passes through it.
part of shortcut

// If a search came to each entry from an earlier one that's joined to it, they're all joined.
proof fn search_stays_joined(items: [Edit], found: [Entry], start: Entry, count: Int) {
  require 0 <= count <= found.size
  require every at in 0..found.size {
    found[at] == start or any earlier in 0..at { are_joined(items, found[earlier], found[at]) }
  }

  decreases count
  claim every at in 0..count { are_joined(items, start, found[at]) }

  if count > 0 { search_stays_joined(items, found, start, count - 1) }
}

// Whether `below` has the group's children, and all that edits before `last` lead to from there.
spec fn is_below(items: [Edit], group: Set<Entry>, below: Set<Entry>, last: Edit) -> Bool {
  every item in items {
    if ranks_before(item, last) {
      match item.change {
        :link(a, b) => if group.has(a) or below.has(a) { below.has(b) }
        :merge(a, b) => below.has(a) == below.has(b)
        else => true
      }
    }
  }
}

// A loop that begins with one of the group's merges stays in the group until its first link, and is
// below it from then on.
proof fn loop_goes_below(
  items: [Edit],
  group: Set<Entry>,
  below: Set<Entry>,
  last: Edit,
  merge: Edit,
  ring: [Fact],
  count: Int,
) {
  require cuts_no_merge(items, group), is_below(items, group, below, last)
  require items.has(merge), merge.change is :merge(a, _) and group.has(a)
  require not ranks_before(last, merge), is_real_loop(ring, merge, items), 1 <= count <= ring.size
  decreases count
  claim if any at in 0..count { ring[at].bond == :parent_of } {
    below.has(ring[count - 1].to)
  } else {
    group.has(ring[count - 1].to)
  }

  if count > 1 {
    loop_goes_below(items, group, below, last, merge, ring, count - 1)
  }
}

proof fn loops_come_back(items: [Edit], group: Set<Entry>, below: Set<Entry>, last: Edit) {
  require cuts_no_merge(items, group), is_below(items, group, below, last)
  claim every merge in items {
    every ring: List<Fact> {
      if merge.change is :merge(a, _)
          and group.has(a)
          and not ranks_before(last, merge)
          and is_real_loop(ring, merge, items) {
        group.has(ring[0].from) and below.has(ring[0].from)
      }
    }
  } by {
    loop_goes_below(items, group, below, last, merge, ring, ring.size)
  }
}

// No entry that a merge names is gone, so it's enough that each was added.
proof fn no_merge_waits(held: [Edit], group: Set<Entry>) {
  require cuts_no_merge(standing_in(held), group)
  require every entry in group {
    any item in held {
      item.change is :add(added, _)
        and added == entry
        and every other in held { not other.change.withdraws().has(item.id) }
    }
  }

  claim every item in standing_in(held) {
    if item.change is :merge(a, _) and group.has(a) { not has_to_wait(standing_in(held), item) }
  }

  prove every entry in group { is_gone(held, entry) or is_added(standing_in(held), entry) }
}
