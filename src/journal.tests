import codec
import ./requests { edit_for }
import ./samples { concurrently, four_people, id }

test "edits read back as they were saved" (first: List<Edit>, second: List<Edit>) {
  saved = encode(first) + encode(second)
  expect decode(saved) == Contents { edits: first + second, intact_size: saved.size }
}

test "a journal that's cut at any byte gives back the records before the cut" {
  items = concurrently(
    [:merge("a", "b"), :separate("a", "b", [id("ann", 1)])],
    [:set("c", "born", "1901")],
  ).edits
  saved = encode(items)
  for cut in 0..=saved.size {
    found = decode(saved[..cut])
    count = found.edits.size
    expect found.edits == items[..count] and found.intact_size == encode(items[..count]).size
    expect found.intact_size <= cut and (count == items.size or cut < encode(items[..=count]).size)
  }
}

test "a whole record that can't be read is reported, and not skipped" {
  good = encode(four_people().edits)
  expect decode(good + [0, 0, 0, 1, 255] + good) fails Damaged { offset: good.size }
}

// `crash saving` keeps a share of a save's bytes, so their number decides what a script prints.
test "an edit that replaces a value and cancels a removal is saved in just these bytes" {
  made = edit_for(concurrently([:remove("a")], [:link("a", "b")]), "bo", :set("a", "name", "Ada"))
  expect codec.hex(encode([made]))
    == "00000048855724d85d2073e89ad8c60082b4162cf50242626fc324c14161446e616d654341646184abc857ea"
      + "abedcdf160a102b4162cf501446772616e614161a102b4162cf50143616e6e06"
}

test "a journal from before there were disputes still opens, and its sets replace nothing" {
  saved = codec.from_hex(
    "0000001983d85d2073d8c682b4162cf50143616e6ec24d294161414101"
      + "0000001e83d85d2073d8c682b4162cf50243616e6ec324c1416144626f726e413102"
  ) else panic("not hex")
  expect decode(saved).edits == [
    Edit { id: id("ann", 1), time: 1, change: :add("a", "A") },
    Edit { id: id("ann", 2), time: 2, change: :set("a", "born", "1") },
  ]
}

test "a journal from before there were removals still opens" {
  saved = codec.from_hex(
    "00000039855724d85d2073e89ad8c60182b4162cf50343616e6ec324c1416144626f726e4132"
      + "83abc857eaabed60a102b4162cf50243616e6e61416103"
  ) else panic("not hex")
  expect decode(saved).edits is [item]
    and item.change == :set("a", "born", "2")
    and item.is_choice
    and item.replaces_value("a", id("ann", 2))
}

test "in a journal from when only separations canceled removals, only they do" {
  // Bo had Ann's removals of a and b. He chose for a, set and unlinked b, and separated a.
  saved = codec.from_hex(
    "00000041855724d85d2073e89ad8c60182b4162cf50342626fc324c14161446e616d65414183abc857eaabed"
      + "60a202b4162cf501446772616e03446772616e62416141630700000023855724d85d2073e89ad8c60082b416"
      + "2cf50442626fc324c1416244626f726e4131e00800000028855724d85d2073e89ad8c60082b4162cf5054262"
      + "6fc3b46441624164a102b4162cf50242626fe0090000003b855724d85d2073e89ad8c60082b4162cf5064262"
      + "6fc3733e41614163a102b4162cf50142626f83abc857eaabed60a102b4162cf50143616e6e600a"
  ) else panic("not hex")
  [choice, set, unlink, separation] = decode(saved).edits else panic("four edits were saved")
  expect [choice, set, unlink].all(item => item.cancels().is_empty())
  expect separation.cancels() == [id("ann", 1)]
}
