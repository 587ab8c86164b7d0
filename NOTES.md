# Notes

## Open questions
None.

## Rules that must always hold
1. If we hold the same edits, we see the same tree, whatever order they reached us in.
2. Nobody is ever their own ancestor.
3. My link or merge is set aside only if it would close a loop. It then stays on record, and every
   copy with the same edits gives the same reason.
4. Separating a merged person gives both entries back their own details and links.
5. Once my copy has confirmed an edit, no crash loses it, and its number is never used for another.
6. Once messages get through again, every copy gets every edit.
7. `unlink` withdraws nothing but links from the parent that I named to the child that I named.
8. When my `unlink` or `separate` is confirmed, I'm told of every link and merge that it brought back
   or pushed aside on my copy, and of no other.
9. No value drops out of sight unseen. Each is shown, or listed in a dispute, or was replaced by
   someone whose copy had it for that person.
10. If we hold the same edits, we see the same disputes, whatever order the edits arrived in, and after
    any restart.
11. `choose` never gives an entry a value that only another entry had.
12. `remove` takes away no entry but the one that I named.
13. My copy never confirms a `remove` while it has a link or a merge of that entry that hasn't been
    withdrawn.
14. No request of mine takes an entry out of my tree, except `remove`.
15. When my edit is confirmed, I'm told of every removal that it canceled, and of no other.
16. `log` says that an edit replaced a value only if it did.

## Other rules that a user would notice
- A link or a merge that closes a loop on its author's own copy is refused, and makes no edit.
- An edit that was set aside comes back once its loop is gone. It keeps its rank, so it can push a
  later one aside, even a link of the entry that's being separated.
- A person may have any number of parents.
- Repeating a link or a merge is allowed, and makes another edit.
- An unlink or a separation only withdraws edits that its author held. If someone else made the same
  link or merge meanwhile, that one stands, so a merge that the separator hadn't seen joins the two
  again when it arrives.
- Between two different people, an unlink withdraws the links from any entry of the parent to any
  entry of the child, and a later separation doesn't bring them back.
- If its two entries are one person on the author's copy, an unlink withdraws just the links that
  name exactly those entries, in that order. If there are none, it's refused.
- Where merges form a chain, `separate` withdraws the last one that joined the two entries, without
  asking, and any others that would join them again. Entries that were only merged through each other
  come apart too.
- `unlink` and `separate` also withdraw a link or a merge that's set aside, so that it can't return.
- An undo doesn't list an edit that it withdrew, or one that stays set aside, even for a new reason.
  An undo that isn't confirmed lists nothing, and nor do edits that arrive from peers.
- A detail called exactly `parent` or `child`, or with an empty name, is refused whatever its value,
  and makes no edit. An unknown entry is reported first.
- An `add` gives a value for `name`, a `set` or a `choose` for its detail, and an erasure the empty one.
- A `set` or a `choose` replaces every value of its detail that its author's copy then had for that
  person, on any of their entries, even one already replaced. It replaces no others, not even an older
  one that was still on its way.
- A replacement counts only while both edits are on one person. So erasing a merged person's detail
  also hides their other entries' values, until a separation, and merging again hides them again.
- A detail is disputed when the values that nothing replaces aren't all the same text. An edit that's
  waiting for its entry neither gives a value nor replaces one.
- A `set` that was saved before there were disputes doesn't say what its author had, so it replaces
  nothing, and an old correction shows as a dispute until someone settles it.
- A refused `choose` makes no edit. It reports an unknown entry first, then a detail that isn't
  disputed, and then a value that isn't one of the disputed ones.
- A removal replaces the values that its author's copy had for that entry, and no others. `log` only
  says so once the entry is gone, so `replaced by` always names a `set` or a `choose`.
- A removal is held back while a link or a merge names the entry and hasn't been withdrawn, even one
  that's set aside or waiting. It's also held back while the entry has a value, even an erasure, that
  neither a removal nor a `set` or a `choose` on that same entry replaces.
- While its removal is held back, an entry keeps its name and details, and can be named in any request,
  including another `remove`. `show` and `log` name the latest edit that keeps it.
- A canceled removal counts for nothing. No edit cancels one that its author hadn't seen.
- An edit doesn't cancel a removal that was already canceled on its author's copy. So a copy that lacks
  the edit that did cancel it still counts that removal, until the edit arrives.
- An `unlink`, a `set` or a `choose` that was saved before those could cancel removals cancels none.
- A request that names a removed entry is refused just where one for an unknown entry would be, and so
  is an `add` of its tag.
- If several relatives remove an entry, `log` says that it was removed by the one that ranks last, of
  those that aren't canceled.
- An edit that arrives before an entry that it names is kept and listed as waiting, and takes effect
  when the entry arrives.
- An edit whose save was cut off isn't confirmed, but is kept and spreads if all of it was written.
- A restart calls off a `crash saving` that hasn't happened yet.
- With `loss=100`, messages that were already on their way still arrive, and `settle` waits for them
  before it gives up.
- A message is lost if its sender is offline when it's sent, or its receiver is offline or down when
  it arrives.
- A tree of a few thousand people has to be quick. One of tens of thousands needn't be.
