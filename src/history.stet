// The edits that one copy holds. They're kept in order of rank, so nothing here remembers the order
// that they arrived in.
part proofs/history

import ./edits { Change, Edit, EditId, Relative, ranks_before }

pub type History { pub readonly edits: List<Edit> = [] }
  claim every later in 0..@edits.size {
    every earlier in 0..later { ranks_before(@edits[earlier], @edits[later]) }
  }

pub fn History.new() -> History { History {} }

pub spec fn is_same_rank(a: Edit, b: Edit) -> Bool { a.id == b.id and a.time == b.time }

pub spec fn is_ranked(items: [Edit]) -> Bool {
  every later in 0..items.size {
    every earlier in 0..later { ranks_before(items[earlier], items[later]) }
  }
}

// Where the edit is, or where it belongs.
fn History.position(self, item: Edit) -> Size {
  claim result <= @edits.size
  claim every at in 0..result { ranks_before(@edits[at], item) }
  claim every at in result..@edits.size { not ranks_before(@edits[at], item) }

  @edits.partition_point(held => ranks_before(held, item))
}

pub fn History.has(self, item: Edit) -> Bool {
  claim result == any held in @edits { is_same_rank(held, item) }

  @edits.get(@position(item)) is some(held) and not ranks_before(item, held)
}

// Adds an edit, unless it's a repeat.
pub fn History.add(edit self, item: Edit) {
  claim every held in old @edits { @edits.has(held) }
  claim every held in @edits { held == item or (old @edits).has(held) }
  claim if (old self).has(item) { @edits == old @edits } else { @edits.has(item) }
  claim if every held in old @edits { ranks_before(held, item) } { @edits == old @edits + [item] }

  if not @has(item) { @edits.insert(@position(item), item) }
}

// The edits that rank before this one. For a copy's own newest edit, that's all that it held when
// it made it.
pub fn History.before(self, item: Edit) -> History {
  claim if @edits.last() == item { result.edits + [item] == @edits }

  History { edits: copy @edits[..@position(item)] }
}

// Whether the edit is among these, with no repeat of it before it.
pub spec fn comes_first(items: [Edit], item: Edit) -> Bool {
  any at in 0..items.size {
    items[at] == item and every earlier in 0..at { not is_same_rank(items[earlier], item) }
  }
}

// Whether a history would hold these edits after it was given those in `added`.
pub spec fn is_replay(held: [Edit], added: [Edit]) -> Bool {
  (every item: Edit { held.has(item) == comes_first(added, item) }) and every item in added {
    any kept in held { is_same_rank(kept, item) }
  }
}

// The history of a copy that was given these edits, which may have repeats.
pub fn History.replay(items: [Edit]) -> History {
  claim is_replay(result.edits, items)

  var history = History()
  history.merge_in(history.unseen(items))
  history
}

// Whether these edits are all different, and it holds none of them.
pub spec fn History.lacks_all(self, items: [Edit]) -> Bool {
  has_no_ties(items) and every item in items { not @has(item) }
}

// Adds edits that it lacks, such as those that `unseen` returns. `added` is what it has been given
// so far.
pub fn History.add_unseen(edit self, take fresh: List<Edit>, added: ProofOnly<List<Edit>>) {
  proved require is_replay(@edits, added), @lacks_all(fresh)
  claim is_replay(@edits, added + old fresh)
  claim every held in old @edits { @edits.has(held) }
  claim if old fresh is [item] and every held in old @edits { ranks_before(held, item) } {
    @edits == old @edits + [item]
  }

  // On a slow network, edits arrive singly and late. Inserting one just shifts those that rank
  // after it, which is quicker than sorting them all again.
  if fresh is [item] {
    @add(item)
    return
  }

  spec held = @edits
  spec items = fresh
  @merge_in(fresh)
  proof replay_goes_on(held, added, items, @edits)
}

// Inserting each in turn would move all that rank after it, again and again.
fn History.merge_in(edit self, take fresh: List<Edit>) {
  proved require @lacks_all(fresh)
  claim every item: Edit {
    @edits.has(item) == ((old @edits).has(item) or (old fresh).has(item))
  }

  // New edits usually rank last, so most of those that are held needn't be looked at.
  earliest = fresh.map(item => item.time).min() else return
  later = @edits.split_off(@edits.partition_point(held => held.time < earliest))
  @edits.append(in_order(later, fresh))
}

// The edits that it doesn't hold yet, without repeats.
pub fn History.unseen(self, items: [Edit]) -> List<Edit> {
  claim every item: Edit {
    result.has(item) == (comes_first(items, item) and not @has(item))
  }

  claim every item in items {
    @has(item) or any kept in result { is_same_rank(kept, item) }
  }

  claim has_no_ties(result)

  // It borrows the ids, since copies would leave gaps in memory between the edits that are kept.
  var found = List<Edit>(), ranks = Set<(read EditId, Int)>()
  for done, item in items {
    invariant every rank: (EditId, Int) {
      ranks.has(rank) == any other in items[..done] { rank == (other.id, other.time) }
    }

    invariant every other: Edit {
      found.has(other) == (comes_first(items[..done], other) and not @has(other))
    }

    invariant every other in items[..done] {
      @has(other) or any kept in found { is_same_rank(kept, other) }
    }

    invariant has_no_ties(found)

    if ranks.add((item.id, item.time)) and not @has(item) { found.push(item) }
  }

  found
}

pub spec fn has_no_ties(items: [Edit]) -> Bool {
  every later in 0..items.size {
    every earlier in 0..later { not is_same_rank(items[earlier], items[later]) }
  }
}

fn in_order(take held: List<Edit>, take fresh: List<Edit>) -> List<Edit> {
  proved require has_no_ties(held + fresh)
  claim is_ranked(result)
  claim every item: Edit {
    result.has(item) == ((old held).has(item) or (old fresh).has(item))
  }

  var all = held
  all.append(fresh)
  all.sort_with((a, b) => ranks_before(a, b))
  all
}

// Makes the author's next edit, which ranks after all that are held. It doesn't add it.
pub fn History.next_edit(self, author: Relative, change: Change) -> Edit {
  claim result.id.author == author and result.change == change
  claim every held in @edits { ranks_before(held, result) and held.id != result.id }

  var last_serial = 0
  for at, held in @edits {
    invariant every seen in @edits[..at] {
      seen.id.author != author or seen.id.serial <= last_serial
    }

    if held.id.author == author { last_serial = max(last_serial, held.id.serial) }
  }

  last_time = @edits.last()?.time else 0
  Edit { id: EditId { author, serial: last_serial + 1 }, time: last_time + 1, change }
}
