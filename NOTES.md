# Notes

## Open questions
- SPEC.md doesn't say whether an edit that was set aside stays so for good. Here it takes effect
  once the loop is gone, because a separation has to give back the links that the merge was
  blocking. An edit that comes back this way keeps its rank, so it can push a later one aside.
- SPEC.md gives no limit on a person's parents, so there is none.

## Rules that must always hold
1. If we hold the same edits, we see the same tree, whatever order they reached us in.
2. Nobody is ever their own ancestor.
3. My link or merge is set aside only if it would close a loop. It then stays on record, and every
   copy with the same edits gives the same reason.
4. Separating a merged person gives both entries back their own details and links.
5. Once my copy has confirmed an edit, no crash loses it, and its number is never used for another.
6. Once messages get through again, every copy gets every edit.
