// Why a history depends only on which edits it was given, and not on when or how.
part of history

// Two histories that hold the same edits can't be told apart, however they came by them.
pub proof fn arrival_order_is_forgotten(a: History, b: History) {
  require every item in a.edits { b.edits.has(item) }
  require every item in b.edits { a.edits.has(item) }
  claim identical(a, b)

  // Both lists are in order of rank with no ties, and there's only one such order.
  same_members_sorted(a.edits, b.edits, (x, y) => ranks_before(x, y))
}

proof fn replay_goes_on(held: [Edit], added: [Edit], items: [Edit], now: [Edit]) {
  require is_replay(held, added)
  require every item: Edit {
    now.has(item)
      == (held.has(item)
        or comes_first(items, item) and not any kept in held { is_same_rank(kept, item) })
  }

  require every item in items {
    any kept in now { is_same_rank(kept, item) }
  }

  claim is_replay(now, added + items)

  prove every item: Edit {
    (any kept in held { is_same_rank(kept, item) })
      == any other in added { is_same_rank(other, item) }
  }

  prove every item: Edit {
    comes_first(added + items, item)
      == (comes_first(added, item)
        or comes_first(items, item) and not any other in added { is_same_rank(other, item) })
  }
}
