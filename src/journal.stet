// What a copy saves: a record for each edit, which is a 4-byte size and then the encoded edit.
// Records are only ever appended, so a crash can cut off the last one but can't touch the others.
import bytes
import ./edits { Edit }

const header_size = 4

// `intact_size` is where the last whole record ends.
pub data Contents { edits: List<Edit>, intact_size: Size }

// A whole record that can't be read. No crash leaves one, and skipping it would lose an edit.
pub data Damaged { offset: Size }

// The body of each whole record.
pub spec fn bodies(saved: [u8]) -> [List<u8>] {
  decreases saved.size

  end = first_end(saved) else return []
  [saved[header_size..end]] + bodies(saved[end..])
}

// Where the last whole record ends.
pub spec fn intact_size(saved: [u8]) -> Int {
  decreases saved.size
  claim 0 <= result <= saved.size

  end = first_end(saved) else return 0
  end + intact_size(saved[end..])
}

// Where the first record ends, if it's whole.
spec fn first_end(saved: [u8]) -> Int? {
  size = try saved.be32(0)
  if header_size + size <= saved.size { header_size + size } else { none }
}

pub spec fn is_intact(saved: [u8]) -> Bool { intact_size(saved) == saved.size }

// Whether the whole records are just these edits, in this order.
pub spec fn holds(saved: [u8], items: [Edit]) -> Bool {
  bodies(saved).size == items.size
    and every at, item in items { bytes.spells(bodies(saved)[at], item) }
}

// Whether the first whole records are these edits.
pub spec fn begins_with(saved: [u8], items: [Edit]) -> Bool {
  items.size <= bodies(saved).size
    and every at, item in items { bytes.spells(bodies(saved)[at], item) }
}

pub spec fn is_readable(saved: [u8]) -> Bool {
  every body in bodies(saved) {
    any item: Edit { bytes.spells(body, item) }
  }
}

// Whether each of these is the only edit that the record in its place could stand for.
pub spec fn are_read_from(saved: [u8], items: [Edit]) -> Bool {
  items.size <= bodies(saved).size and every at, item in items {
    every other: Edit {
      if bytes.spells(bodies(saved)[at], other) { other == item }
    }
  }
}

pub fn encode(items: [Edit]) -> List<u8> {
  claim holds(result, items) and is_intact(result)

  var records = List<u8>()
  for done, item in items {
    invariant holds(records, items[..done]) and is_intact(records)

    body = bytes.encode(item)
    spec before = records
    records.put_be32(u32(body.size))
    records.extend(body)
    proof {
      record = records[before.size..]
      appending_adds_records(before, record)
    }
  }

  records
}

pub fn decode(saved: [u8]) -> Contents {
  claim if is_readable(saved) { succeeds and holds(saved, result.edits) }
  claim if succeeds { are_read_from(saved, result.edits) }
  claim if succeeds { result.intact_size == intact_size(saved) }

  var items = List<Edit>(), offset: Size = 0
  while saved.be32(offset) is some(size)
      and saved.slice(offset + header_size, offset + header_size + size) is some(body) {
    invariant offset <= saved.size and intact_size(saved) == offset + intact_size(saved[offset..])
    invariant items.size <= bodies(saved).size
      and bodies(saved)[items.size..] == bodies(saved[offset..])
    invariant if is_readable(saved) {
      every at, item in items { bytes.spells(bodies(saved)[at], item) }
    }

    items.push(bytes.try_decode<Edit>(body) else fail Damaged { offset })
    offset += header_size + size
  }

  Contents { edits: items, intact_size: offset }
}

// Edits read back as they were saved, even after a later save that was cut off at any byte.
pub proof fn saved_edits_read_back(first: [Edit], second: [Edit], saved: [u8]) {
  require saved.size <= Size.max_items()
  claim if encode(first) returns whole
      and encode(second) returns more
      and whole.is_prefix_of(saved)
      and saved.is_prefix_of(whole + more) {
    first.is_prefix_of(decode(saved).edits) and decode(saved).edits.is_prefix_of(first + second)
  }

  if encode(first) returns whole
      and encode(second) returns more
      and whole.is_prefix_of(saved)
      and saved.is_prefix_of(whole + more) {
    appending_adds_records(whole, more)
    cutting_drops_last_records(whole, saved)
    cutting_drops_last_records(saved, whole + more)
    prove holds(saved, (first + second)[..bodies(saved).size])
  }
}

// However little of a save is written, the journal can be read, and has all that it had before.
pub proof fn cut_save_is_harmless(saved: [u8], items: [Edit]) {
  require is_intact(saved), holds(saved, items)
  claim every more: List<u8> {
    every written in 0..more.size + 1 {
      if is_readable(more) {
        is_readable(saved + more[..written]) and begins_with(saved + more[..written], items)
      }
    }
  } by {
    appending_adds_records(saved, more[..written])
    cutting_drops_last_records(more[..written], more)
  }
}

pub proof fn appending_adds_records(saved: [u8], more: [u8]) {
  require is_intact(saved)
  decreases saved.size
  claim bodies(saved + more) == bodies(saved) + bodies(more)
  claim intact_size(saved + more) == saved.size + intact_size(more)

  if first_end(saved) is some(end) { appending_adds_records(saved[end..], more) }
}

pub proof fn truncating_keeps_records(saved: [u8]) {
  decreases saved.size
  claim is_intact(saved[..intact_size(saved)])
    and bodies(saved[..intact_size(saved)]) == bodies(saved)

  if first_end(saved) is some(end) { truncating_keeps_records(saved[end..]) }
}

pub proof fn cutting_drops_last_records(cut: [u8], whole: [u8]) {
  require cut.is_prefix_of(whole)
  decreases cut.size
  claim bodies(cut).is_prefix_of(bodies(whole))

  if first_end(cut) is some(end) { cutting_drops_last_records(cut[end..], whole[end..]) }
}
