// The edits that one copy holds. They're kept in order of rank, so nothing here remembers the order
// that they arrived in.
import ./edits { Change, Edit, EditId, Relative, ranks_before }

pub type History { pub readonly edits: List<Edit> = [] }
  claim every later in 0..@edits.size {
    every earlier in 0..later { ranks_before(@edits[earlier], @edits[later]) }
  }

pub fn History.new() -> History { History {} }

pub spec fn is_same_rank(a: Edit, b: Edit) -> Bool { a.id == b.id and a.time == b.time }

// Where the edit is, or where it belongs.
fn History.position(self, item: Edit) -> Size {
  claim result <= @edits.size
  claim every at in 0..result { ranks_before(@edits[at], item) }
  claim every at in result..@edits.size { not ranks_before(@edits[at], item) }

  @edits.partition_point(held => ranks_before(held, item))
}

pub fn History.has(self, item: Edit) -> Bool {
  claim result == any held in @edits { is_same_rank(held, item) }

  @edits.get(@position(item)) is some(held) and not ranks_before(item, held)
}

// Adds an edit, unless it's a repeat.
pub fn History.add(edit self, item: Edit) {
  claim every held in old @edits { @edits.has(held) }
  claim every held in @edits { held == item or (old @edits).has(held) }
  claim if (old self).has(item) { @edits == old @edits } else { @edits.has(item) }

  if not @has(item) { @edits.insert(@position(item), item) }
}

// Makes the author's next edit, which ranks after all that are held. It doesn't add it.
pub fn History.next_edit(self, author: Relative, change: Change) -> Edit {
  claim result.id.author == author and result.change == change
  claim every held in @edits { ranks_before(held, result) and held.id != result.id }

  var last_serial = 0
  for at, held in @edits {
    invariant every seen in @edits[..at] {
      seen.id.author != author or seen.id.serial <= last_serial
    }

    if held.id.author == author { last_serial = max(last_serial, held.id.serial) }
  }

  last_time = @edits.last()?.time else 0
  Edit { id: EditId { author, serial: last_serial + 1 }, time: last_time + 1, change }
}

// Two histories that hold the same edits can't be told apart, however they came by them.
pub proof fn arrival_order_is_forgotten(a: History, b: History) {
  require every item in a.edits { b.edits.has(item) }
  require every item in b.edits { a.edits.has(item) }
  claim identical(a, b)

  same_members_sorted(a.edits, b.edits, (x, y) => ranks_before(x, y))
}
