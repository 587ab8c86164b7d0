// Why the quick ways of finding a person's entries agree with the tree.
part of values

proof fn lone_entry_is_person(history: History, entry: Entry) {
  claim if not is_ever_merged(history, entry)
      and Tree.of(history) returns shown
      and shown.person_of.has(entry) {
    every other: Entry {
      (shown.person_of.get(other) == shown.person_of.get(entry)) == (other == entry)
    }
  }

  if not is_ever_merged(history, entry) and Tree.of(history) returns shown {
    meaning.only_merges_join(shown.in_effect, other => if other == entry { 1 } else { 0 })
  }
}

// A person is within their merge group, and is all of it if its merges are sure.
proof fn group_is_person(history: History, entry: Entry, group: Set<Entry>) {
  require group.has(entry), cuts_no_merge(standing_in(history.edits), group)
  require every other in group { are_joined(standing_in(history.edits), entry, other) }
  claim if Tree.of(history) returns shown and shown.person_of.has(entry) {
    every other: Entry {
      if shown.person_of.get(other) == shown.person_of.get(entry) { group.has(other) }
    }
  }

  claim if Tree.of(history) returns shown and has_sure_merges(standing_in(history.edits), group) {
    every other in group { shown.person_of.get(other) == shown.person_of.get(entry) }
  }

  standing = standing_in(history.edits)
  if Tree.of(history) returns shown {
    meaning.only_merges_join(shown.in_effect, other => if group.has(other) { 1 } else { 0 })
    if has_sure_merges(standing, group) {
      prove every item in standing {
        every aside in shown.set_aside {
          if meaning.explains(aside, item, shown.in_effect) {
            meaning.is_real_loop(aside.ring, item, standing)
          }
        }
      }

      // A merge that neither waits nor closes a loop is in effect.
      prove every item in standing {
        if item.change is :merge(a, _) and group.has(a) { shown.in_effect.has(item) }
      }

      meaning.merges_join(shown.in_effect)
      meaning.only_merges_join(standing, other => if group.has(other) {
        shown.person_of.get(other) else -1
      } else {
        -1
      })
    }
  }
}
