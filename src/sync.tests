import ./samples { after, concurrently, four_people, id }

test "a peer sends just what the asker lacks" {
  peer = concurrently([:link("a", "b"), :link("b", "c")], [:merge("c", "d")])
  asker = after(four_people(), "ann", [:link("a", "b")])
  expect summarize(asker) == Map.of_pairs([("gran", 4), ("ann", 1)])
  expect beyond(summarize(asker), peer).map(item => item.id) == [id("bo", 1), id("ann", 2)]
  expect beyond(summarize(peer), peer).is_empty()
  expect beyond(summarize(History()), peer) == peer.edits
}

test "an edit that arrived early doesn't hide the gap before it" {
  peer = four_people()
  var asker = History()
  for at in [0, 2] { asker.add(peer.edits[at]) }
  expect beyond(summarize(asker), peer) == peer.edits[1..]
}
