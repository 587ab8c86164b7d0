// Why taking a withdrawal and its targets out of a history leaves the same edits standing.
part of standing

pub proof fn withdrawn_edits_leave_no_trace(all: [Edit], rest: [Edit], undo: Edit) {
  require all.has(undo), not undo.change.withdraws().is_empty()
  require every item in all {
    if undo.change.withdraws().has(item.id) { item.change is :link(_, _) | :merge(_, _) }
  }

  require rest == all.filter(item => is_spared(undo, item))
  claim standing_in(all) == standing_in(rest)

  prove every entry: Entry { is_gone(all, entry) == is_gone(rest, entry) } by {
    prove removal.has_tie(all, entry) == removal.has_tie(rest, entry)
    removal.other_edits_change_no_fate(all, rest, entry)
  }

  filters_combine(
    all,
    item => is_spared(undo, item),
    item => stands(rest, item),
    item => stands(all, item),
  )
}

proof fn filters_combine(
  items: [Edit],
  first: fn(Edit) -> Bool,
  second: fn(Edit) -> Bool,
  both: fn(Edit) -> Bool,
) {
  require every item in items { both(item) == (first(item) and second(item)) }
  claim items.filter(first).filter(second) == items.filter(both)

  if items.size > 0 {
    filters_combine(items[..items.size - 1], first, second, both)
  }
}
