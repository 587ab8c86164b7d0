# Notes

## Open questions
None.

## Rules that must always hold
1. If we hold the same edits, we see the same tree and the same disputes, whatever order the edits
   reached us in, and after any restart.
2. Nobody is ever their own ancestor.
3. My link or merge is set aside only if it would close a loop. It then stays on record, and every
   copy with the same edits gives the same reason.
4. Separating a merged person gives both entries back their own details and links.
5. Once my copy has confirmed an edit, no crash loses it, and its number is never used for another.
6. Once messages get through again, every copy gets every edit.
7. `unlink` withdraws nothing but links from the parent that I named to the child that I named.
8. When my edit is confirmed, I'm told of every removal that it canceled. For an `unlink` or a
   `separate`, I'm also told of every link and merge that it brought back or pushed aside on my copy.
   I'm told of no others.
9. No value drops out of sight unseen. Each is shown, or listed in a dispute, or was replaced by
   someone whose copy had it for that person.
10. `log` says that an edit replaced a value only if it did.
11. `choose` never gives an entry a value that only another entry had.
12. Of my requests, only `remove` takes an entry out of my tree. It takes away no entry but the one
    that I named.
13. My copy never confirms a `remove` while it has a link or a merge of that entry that hasn't been
    withdrawn.

## Other rules that a user would notice
- A link or a merge that closes a loop on its author's own copy is refused.
- A refused request makes no edit. An unknown entry is reported before any other reason, and `choose`
  reports a detail that isn't disputed before a value that isn't one of the disputed ones.
- A person may have any number of parents.
- Repeating a link or a merge is allowed, and makes another edit.
- An unlink or a separation only withdraws edits that its author held, so if someone else made the same
  link or merge meanwhile, that one stands. It does withdraw one that's set aside, which then can't return.
- Where merges form a chain, `separate` withdraws the last one that joined the two entries, and any others
  that would join them again. Entries that were only merged through each other come apart too.
- An edit that isn't confirmed lists nothing that it changed, and nor do edits that arrive from peers.
- An edit that arrives before an entry that it names is kept and listed as waiting, and takes effect
  when the entry arrives. Until then it neither gives a value nor replaces one.
- An `add` gives a value for `name`, and an erasure gives the empty value. So an erasure can be disputed,
  can hold a removal back, and hides the values of a merged person's other entries until a separation.
- A link or a merge holds a removal back even while it's set aside or waiting.
- While its removal is held back, an entry keeps its name and details, and can be named in any request,
  including another `remove`. `show` and `log` name the latest edit that keeps it.
- `log` marks a value `removed by` only once its entry is gone, and names the last in rank of the removals
  that aren't canceled. So `replaced by` always names a `set` or a `choose`.
- A request that names a removed entry is refused just where one for an unknown entry would be, and so
  is an `add` of its tag.
- A canceled removal counts for nothing, and a later edit on that copy doesn't cancel it again. So a copy
  that lacks the edit that did cancel it still counts that removal, until the edit arrives.
- An edit that an older version saved does only what it recorded. An `unlink`, a `set` or a `choose` from
  before those could cancel removals cancels none. A `set` from before there were disputes replaces
  nothing, so an old correction shows as a dispute until someone settles it.
- An edit whose save was cut off isn't confirmed, but is kept and spreads if all of it was written.
- A restart calls off a `crash saving` that hasn't happened yet.
- With `loss=100`, messages that were already on their way still arrive, and `settle` waits for them
  before it gives up.
- A message is lost if its sender is offline when it's sent, or its receiver is offline or down when
  it arrives.
- A tree of a few thousand people has to be quick. One of tens of thousands needn't be.
