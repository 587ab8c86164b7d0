// What a copy saves: a record for each edit, which is a 4-byte size and then the encoded edit.
// Records are only ever appended, so a crash can cut off the last one but can't touch the others.
import bytes
import ./edits { Edit }

const header_size = 4

// `intact_size` is where the last whole record ends.
pub data Contents { edits: List<Edit>, intact_size: Size }

// A whole record that can't be read. No crash leaves one, and skipping it would lose an edit.
pub data Damaged { offset: Size }

pub fn encode(items: [Edit]) -> List<u8> {
  var records = List<u8>()
  for item in items {
    body = bytes.encode(item)
    records.put_be32(u32(body.size))
    records.extend(body)
  }

  records
}

pub fn decode(saved: [u8]) -> Contents {
  var items = List<Edit>(), offset: Size = 0
  while saved.be32(offset) is some(size)
      and saved.slice(offset + header_size, offset + header_size + size) is some(body) {
    items.push(bytes.try_decode<Edit>(body) else fail Damaged { offset })
    offset += header_size + size
  }

  Contents { edits: items, intact_size: offset }
}
