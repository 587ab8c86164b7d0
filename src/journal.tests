import ./samples { concurrently, four_people, id }

test "edits read back as they were saved" (first: List<Edit>, second: List<Edit>) {
  saved = encode(first) + encode(second)
  expect decode(saved) == Contents { edits: first + second, intact_size: saved.size }
}

test "a journal that's cut at any byte gives back the records before the cut" {
  items = concurrently(
    [:merge("a", "b"), :separate("a", "b", [id("ann", 1)])],
    [:set("c", "born", "1901")],
  ).edits
  saved = encode(items)
  for cut in 0..=saved.size {
    found = decode(saved[..cut])
    count = found.edits.size
    expect found.edits == items[..count] and found.intact_size == encode(items[..count]).size
    expect found.intact_size <= cut and (count == items.size or cut < encode(items[..=count]).size)
  }
}

test "a whole record that can't be read is reported, and not skipped" {
  good = encode(four_people().edits)
  expect decode(good + [0, 0, 0, 1, 255] + good) fails Damaged { offset: good.size }
}
