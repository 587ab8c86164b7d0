// Why comparing what's set aside is enough to find what an undo brought back or pushed aside.
part of undo

spec fn is_tree_of(held: [Edit], shown: Tree) -> Bool {
  accounts_for(standing_in(held), shown.in_effect, shown.set_aside, shown.waiting)
}

// An undo withdraws no entry, and none that a link or a merge names is gone. So the links and
// merges that it leaves wait just if they did before.
proof fn undo_changes_no_wait(before: [Edit], after: [Edit]) {
  require is_undo(before, after)
  claim every item in standing_in(after) {
    if item.change is :link(_, _) | :merge(_, _) {
      standing_in(before).has(item)
        and has_to_wait(standing_in(before), item) == has_to_wait(standing_in(after), item)
    }
  }

  prove every item in before { after.has(item) }
  prove every item in standing_in(after) {
    if item.change is :link(a, b) | :merge(a, b) {
      standing_in(before).has(item) and has_tie(after, a) and has_tie(after, b)
    }
  }

  prove every entry: Entry {
    if has_tie(after, entry) { has_tie(before, entry) }
  }

  prove every item: Edit {
    if item.change is :add(entry, _) and has_tie(after, entry) {
      standing_in(before).has(item) == standing_in(after).has(item)
    }
  }

  prove every entry: Entry {
    if has_tie(after, entry) {
      is_added(standing_in(before), entry) == is_added(standing_in(after), entry)
    }
  }
}

// An edit that stands and doesn't wait is either in effect or set aside, and no other edit is.
proof fn each_edit_has_one_fate(held: [Edit], shown: Tree) {
  require is_tree_of(held, shown), has_unique_ids(held)
  claim every item in held {
    sets_aside(shown, item.id)
      == (standing_in(held).has(item)
        and not has_to_wait(standing_in(held), item)
        and not shown.in_effect.has(item))
  }

  claim every item in held {
    if sets_aside(shown, item.id) { item.change is :link(_, _) | :merge(_, _) }
  }
}

proof fn reversals_are_differences(before: [Edit], after: [Edit], was: Tree, now: Tree) {
  require is_tree_of(before, was), is_tree_of(after, now)
  claim if is_undo(before, after) and has_unique_ids(after) {
    every item: Edit {
      every is_now_set_aside: Bool {
        is_reversal(was, now, item, is_now_set_aside)
          == (standing_in(after).has(item)
            and sets_aside(now, item.id) == is_now_set_aside
            and sets_aside(was, item.id) != is_now_set_aside)
      }
    }
  }

  if is_undo(before, after) and has_unique_ids(after) {
    undo_changes_no_wait(before, after)
    each_edit_has_one_fate(before, was)
    each_edit_has_one_fate(after, now)
  }
}
