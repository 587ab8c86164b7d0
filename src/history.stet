// The edits that one copy holds. They're kept in order of rank, so nothing here remembers the order
// that they arrived in.
import ./canceling { is_canceled }
import ./edits { Change, Edit, EditId, Entry, Relative, ranks_before }
import ./removal { is_gone }

pub type History { pub readonly edits: List<Edit> = [] }
  claim every later in 0..@edits.size {
    every earlier in 0..later { ranks_before(@edits[earlier], @edits[later]) }
  }

pub fn History.new() -> History { History {} }

pub spec fn is_same_rank(a: Edit, b: Edit) -> Bool { a.id == b.id and a.time == b.time }

// Where the edit is, or where it belongs.
fn History.position(self, item: Edit) -> Size {
  claim result <= @edits.size
  claim every at in 0..result { ranks_before(@edits[at], item) }
  claim every at in result..@edits.size { not ranks_before(@edits[at], item) }

  @edits.partition_point(held => ranks_before(held, item))
}

pub fn History.has(self, item: Edit) -> Bool {
  claim result == any held in @edits { is_same_rank(held, item) }

  @edits.get(@position(item)) is some(held) and not ranks_before(item, held)
}

// Adds an edit, unless it's a repeat.
pub fn History.add(edit self, item: Edit) {
  claim every held in old @edits { @edits.has(held) }
  claim every held in @edits { held == item or (old @edits).has(held) }
  claim if (old self).has(item) { @edits == old @edits } else { @edits.has(item) }
  claim if every held in old @edits { ranks_before(held, item) } { @edits == old @edits + [item] }

  if not @has(item) { @edits.insert(@position(item), item) }
}

// The edits that rank before this one. For a copy's own newest edit, that's all that it held when
// it made it.
pub fn History.before(self, item: Edit) -> History {
  claim if @edits.last() == item { result.edits + [item] == @edits }

  History { edits: copy @edits[..@position(item)] }
}

// Whether the edit is among these, with no repeat of it before it.
pub spec fn comes_first(items: [Edit], item: Edit) -> Bool {
  any at in 0..items.size {
    items[at] == item and every earlier in 0..at { not is_same_rank(items[earlier], item) }
  }
}

// Whether a history would hold these edits after it was given those in `added`.
pub spec fn is_replay(held: [Edit], added: [Edit]) -> Bool {
  (every item: Edit { held.has(item) == comes_first(added, item) }) and every item in added {
    any kept in held { is_same_rank(kept, item) }
  }
}

// `added` is what it has been given so far.
pub fn History.add_all(edit self, items: [Edit], added: ProofOnly<List<Edit>>) {
  proved require is_replay(@edits, added)
  claim is_replay(@edits, added + items)
  claim every held in old @edits { @edits.has(held) }
  claim if items is [item] and every held in old @edits { ranks_before(held, item) } {
    @edits == old @edits + [item]
  }

  if items is [item] {
    proof one_more_comes_first(added, item)
    @add(item)
    return
  }

  fresh = @unseen(items)
  spec held = @edits
  @merge_in(fresh)
  proof replay_goes_on(held, added, items, @edits)
}

// Inserting each in turn would move all that rank after it, again and again.
fn History.merge_in(edit self, take fresh: List<Edit>) {
  proved require has_no_ties(fresh) and every item in fresh { not @has(item) }
  claim every item: Edit {
    @edits.has(item) == ((old @edits).has(item) or (old fresh).has(item))
  }

  // New edits usually rank last, so most of those that are held needn't be looked at.
  earliest = fresh.map(item => item.time).min() else return
  later = @edits.split_off(@edits.partition_point(held => held.time < earliest))
  @edits.append(in_order(later, fresh))
}

// The edits that it doesn't hold yet, without repeats.
pub fn History.unseen(self, items: [Edit]) -> List<Edit> {
  claim every item: Edit {
    result.has(item) == (comes_first(items, item) and not @has(item))
  }

  claim every item in items {
    @has(item) or any kept in result { is_same_rank(kept, item) }
  }

  claim has_no_ties(result)

  var found = List<Edit>(), ranks = Set<(EditId, Int)>()
  for done, item in items {
    invariant every rank: (EditId, Int) {
      ranks.has(rank) == any other in items[..done] { rank == (other.id, other.time) }
    }

    invariant every other: Edit {
      found.has(other) == (comes_first(items[..done], other) and not @has(other))
    }

    invariant every other in items[..done] {
      @has(other) or any kept in found { is_same_rank(kept, other) }
    }

    invariant has_no_ties(found)

    prove items[..done] + [item] == items[..done + 1]
    if ranks.add((item.id, item.time)) and not @has(item) { found.push(item) }
  }

  found
}

pub spec fn has_no_ties(items: [Edit]) -> Bool {
  every later in 0..items.size {
    every earlier in 0..later { not is_same_rank(items[earlier], items[later]) }
  }
}

fn in_order(take held: List<Edit>, take fresh: List<Edit>) -> List<Edit> {
  proved require has_no_ties(held + fresh)
  claim is_ranked(result)
  claim every item: Edit {
    result.has(item) == ((old held).has(item) or (old fresh).has(item))
  }

  var all = held
  all.append(fresh)
  all.sort_with((a, b) => ranks_before(a, b))
  all
}

proof fn replay_goes_on(held: [Edit], added: [Edit], items: [Edit], now: [Edit]) {
  require is_replay(held, added)
  require every item: Edit {
    now.has(item)
      == (held.has(item)
        or comes_first(items, item) and not any kept in held { is_same_rank(kept, item) })
  }

  require every item in items {
    any kept in now { is_same_rank(kept, item) }
  }

  claim is_replay(now, added + items)

  prove every item: Edit {
    (any kept in held { is_same_rank(kept, item) })
      == any other in added { is_same_rank(other, item) }
  }

  prove every item: Edit {
    comes_first(added + items, item)
      == (comes_first(added, item)
        or comes_first(items, item) and not any other in added { is_same_rank(other, item) })
  }
}

proof fn one_more_comes_first(items: [Edit], next: Edit) {
  claim every item: Edit {
    comes_first(items + [next], item)
      == (comes_first(items, item)
        or item == next and every other in items { not is_same_rank(other, next) })
  }
}

// Makes the author's next edit, which ranks after all that are held. It doesn't add it.
pub fn History.next_edit(self, author: Relative, change: Change) -> Edit {
  claim result.id.author == author and result.change == change
  claim every held in @edits { ranks_before(held, result) and held.id != result.id }

  var last_serial = 0
  for at, held in @edits {
    invariant every seen in @edits[..at] {
      seen.id.author != author or seen.id.serial <= last_serial
    }

    if held.id.author == author { last_serial = max(last_serial, held.id.serial) }
  }

  last_time = @edits.last()?.time else 0
  Edit { id: EditId { author, serial: last_serial + 1 }, time: last_time + 1, change }
}

// For each edit that has been withdrawn, an unlink or a separation that withdrew it.
pub fn History.withdrawals(self) -> Map<EditId, EditId> {
  claim every id: EditId {
    result.has(id) == any item in @edits { item.change.withdraws().has(id) }
  }

  var withdrawals = Map<EditId, EditId>()
  for at, item in @edits {
    for index, target in item.change.withdraws() {
      invariant every id: EditId {
        withdrawals.has(id)
          == (item.change.withdraws()[..index].has(id)
            or any done in @edits[..at] { done.change.withdraws().has(id) })
      }

      withdrawals[target] = item.id
    }
  }

  withdrawals
}

pub spec fn is_ranked(items: [Edit]) -> Bool {
  every later in 0..items.size {
    every earlier in 0..later { ranks_before(items[earlier], items[later]) }
  }
}

pub spec fn stands(all: [Edit], item: Edit) -> Bool {
  item.change.withdraws().is_empty()
    and every other in all { not other.change.withdraws().has(item.id) }
    and not is_canceled(all, item)
    and not (item.change is :add(entry, _) | :set(entry, _, _) | :remove(entry)
      and is_gone(all, entry))
}

pub spec fn standing_in(all: [Edit]) -> [Edit] { all.filter(item => stands(all, item)) }

// The edits that are left once the withdrawals and their targets have canceled out, and the
// entries that were removed have taken their values with them. A canceled removal goes too.
pub fn History.standing(self) -> List<read Edit> {
  claim result == standing_in(@edits)
  claim is_ranked(result)

  withdrawals = @withdrawals()
  canceled = canceling.cancellations(self)
  fates = removal.fates(self)
  var found = List<read Edit>()
  for at, item in @edits {
    invariant found == @edits[..at].filter(done => stands(@edits, done))

    is_standing = item.change.withdraws().is_empty()
      and not withdrawals.has(item.id)
      and not (item.change is :remove(_) and canceled.has(item.id))
      and not (item.change is :add(entry, _) | :set(entry, _, _) | :remove(entry)
        and fates.get(entry) is some(:removed(_)))
    if is_standing { found.push(item) }
  }

  found
}

// Whether an edit is neither the undo, nor one that it withdraws or cancels.
pub spec fn is_spared(undo: Edit, item: Edit) -> Bool {
  item != undo
    and not undo.change.withdraws().has(item.id)
    and not (item.change is :remove(_) and undo.cancels().has(item.id))
}

// Taking a withdrawal and its targets out of a history leaves the same edits standing.
pub proof fn withdrawn_edits_leave_no_trace(all: [Edit], rest: [Edit], undo: Edit) {
  require all.has(undo), not undo.change.withdraws().is_empty()
  require every item in all {
    if undo.change.withdraws().has(item.id) { item.change is :link(_, _) | :merge(_, _) }
  }

  require rest == all.filter(item => is_spared(undo, item))
  claim standing_in(all) == standing_in(rest)

  prove every entry: Entry { is_gone(all, entry) == is_gone(rest, entry) } by {
    prove removal.has_tie(all, entry) == removal.has_tie(rest, entry)
    removal.other_edits_change_no_fate(all, rest, entry)
  }

  filters_combine(
    all,
    item => is_spared(undo, item),
    item => stands(rest, item),
    item => stands(all, item),
  )
}

proof fn filters_combine(
  items: [Edit],
  first: fn(Edit) -> Bool,
  second: fn(Edit) -> Bool,
  both: fn(Edit) -> Bool,
) {
  require every item in items { both(item) == (first(item) and second(item)) }
  claim items.filter(first).filter(second) == items.filter(both)

  if items.size > 0 {
    filters_combine(items[..items.size - 1], first, second, both)
  }
}

// Two histories that hold the same edits can't be told apart, however they came by them.
pub proof fn arrival_order_is_forgotten(a: History, b: History) {
  require every item in a.edits { b.edits.has(item) }
  require every item in b.edits { a.edits.has(item) }
  claim identical(a, b)

  // Both lists are in order of rank with no ties, and there's only one such order.
  same_members_sorted(a.edits, b.edits, (x, y) => ranks_before(x, y))
}
