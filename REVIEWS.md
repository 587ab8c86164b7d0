# Reviews

## 2027-01-06, after `remove` was added (4dce7a1)
One bug, of speed. I found no wrong tree, lost edit or panic.

Tried, all on the built program:
- 2,500 random scripts with `remove` among all the other requests, with lost messages, crashes and
  cut-off saves. Every copy ended with the same `show`, `log` and `disputes`, every confirmed edit was
  in the log, and no entry was gone without a removal or while a link or a merge named it.
- `check` with 1, 4 and 14 relatives, and by hand a removal against a set, link, merge or undo.
- Odd text: CRLF, a byte order mark, bad UTF-8, quotes, `#`, control characters, other alphabets, a 30 MB
  name. A script cut short, given twice, reached through a link, and `run` piped into itself.
- Trees of 3,000 and 4,000 entries in several shapes and orders, 51 relatives, and `delay=1000`.

### Bug: removing 200 people takes over a minute if the tree was entered youngest first
The input is 3,000 people in 15 generations, with two children to each couple. Ann links them from the
youngest back, as one traces a family. She then unlinks and removes the youngest 200.

    awk -v young=1 'function up(c, k) { return c - c % 200 - 200 + int(c % 200 / 2) + k * 100 }
    BEGIN {
      print "relatives ann"
      for (i = 0; i < 3000; i++) print "ann: add p" i " Person" i
      for (n = 200; n < 3000; n++) for (k = 0; k < 2; k++) {
        c = young ? 3199 - n : n; print "ann: link p" up(c, k) " p" c
      }
      for (c = 2800; c < 3000; c++) {
        for (k = 0; k < 2; k++) print "ann: unlink p" up(c, k) " p" c
        print "ann: remove p" c
      }
    }' | tmp/main run > /dev/null

- **Right:** a few seconds. NOTES.md says "A tree of a few thousand people has to be quick", and nobody
  can be removed without being unlinked. Entering this tree takes 1 s, and with `young=0`, which makes
  the same links oldest first, the whole script takes 5 s.
- **Seen:** 76 s of processor time, or about 0.2 s for each `unlink`. With 800 unlinks it took 145 s.
  README.md does call `unlink` "much slower", but not that the order of entry can cost 16 times more.
- **Also slow at this size:** two copies of 2,000 people are entered and merged in 3 s, and separating
  them again takes over a minute. Two copies of 1,500, entered youngest first, are entered and merged in
  1.5 s, but in 20 s if one link that would loop from the youngest to the oldest is set aside.

### For the owner to decide
The program does each of these as NOTES.md or README.md says, but each could hurt a user. Worst first:

1. **An `unlink` can remove someone for good, and doesn't say so.** Ann removes Tom while Bo links him
   to May, so Tom stays, with a "Held back" line at the foot of `show`. Later Bo corrects the link:
   `bo: unlink ann/tom ann/may` prints only its own edit, and `bo: link ann/tom ann/mary` gets
   `ann/tom was removed.` Tom's details are now only in `log`, and no request brings him back.
2. **Nobody can call off a held-back removal,** except by merging the entry and separating it again.
   If Ann sets Tom's name to keep him, he stays, but `show` goes on saying `Held back: ann#2 remove ann/tom`.
3. **A separation can cancel a removal that had taken effect, and doesn't say so.** Ann separates Tom
   from Thomas and removes Tom. Bo gets the removal, but the separation is lost on its way. He separates
   the two as well, and Tom is back on every copy. Only `log` says why.
4. **An edit that's still on its way can undo a separation.** If Ann removes Tom while Bo merges and
   separates him, Bo sees both entries until the removal arrives, and then Tom is gone. If both merge
   the same two entries and Ann separates them before she hears from Bo, they end up merged.
5. **Even an erasure holds a removal back.** If Bo erases Tom's name while Ann removes him, both wanted
   rid of him, but every copy shows `Unnamed (ann/tom)` until someone removes him again.
6. **Changes to a merged person can surprise after a separation.** `unlink a c` while `a` and `b` are
   merged also takes `b`'s link to `c`, for good. A date that was set through `b` goes with `b`, and so
   is lost if `b` is then removed. After `merge a b` and `merge b c`, `separate a c` withdraws the second
   without asking, though the first may be the mistake.
7. **A detail can pass for another kind of line.** `set tom "Disputed born" "1 or 2"` prints just like a
   dispute, and a detail called `parent: Ada (ann/ada)` prints much like a link.

## 2027-01-06, a second look at the same code (295a981)
One more bug, again of speed. I found no wrong answer, lost edit or panic.

Tried, all on the built program:
- 4,000 random scripts of 150 requests each, with lost, late and repeated messages and restarts, against
  a separate model of the rules. Before each request I compared that copy's `show`, `log` and `disputes`,
  so mostly on copies that hadn't caught up, and then its confirmation or refusal. All agreed. I didn't
  compare the steps of a loop, or the order of a person's parents and children.
- `check` on 500 new seeds each with 2, 3, 5 and 8 relatives, and once with 60. Options at their limits,
  a folder or `-` as the script, a script typed through a pipe, and output to a full device.
- Apostrophes, tabs, line breaks, direction marks and combining accents in names and disputed values.
- Speed with many details, many relatives, `choose` on every merged person, 20,000 corrections of one
  detail, `loss=99`, the largest `delay` and a long `wait`. Scripts without `remove` take about 15% longer
  than they did before it was added, which I count as "about as quickly".

### Bug: one `settle` takes two minutes if many relatives entered their branches apart
Forty relatives each enter 100 people with six details, and then exchange edits on a faultless network.

    awk -v n=40 -v apart=1 'BEGIN {
      printf "relatives"; for (r = 0; r < n; r++) printf " r" r; print ""
      split("born died home job birthplace burial", detail)
      for (r = 0; r < n; r++) {
        for (i = 0; i < 100; i++) {
          print "r" r ": add p" i " Person" i
          for (d = 1; d <= 6; d++) print "r" r ": set p" i " " detail[d] " " i
          if (i) print "r" r ": link p" i " p" int((i - 1) / 2)
        }
        if (!apart || r == n - 1) print "settle"
      }
    }' | tmp/main run > /dev/null

- **Right:** seconds. It's a tree of 4,000, which NOTES.md says has to be quick, and editing apart is what
  the program is for. README.md warns of slow requests, but not that catching up is slow.
- **Seen:** 117 s of processor time, for `Settled after 1 tick`. Without the `settle` the script takes
  under 1 s. With `apart=0`, where every copy receives just as many edits, it takes 21 s in all. With
  `n=30` it takes 39 s, and ten relatives with 300 people each take 11 s.
- **Also slow at this size:**
  - One relative who enters 4,000 people with ten details each takes 30 s. README.md's "3,000 people takes
    under a second" holds without details, and with six each it's 6 s.
  - Two copies of 3,000 people, who differ in their names and three details, are entered and merged in
    18 s. Settling all 12,000 disputes by `choose` takes another 50 s.
  - The set-aside link that slowed merges in the last review slows `choose` too. With two copies of 1,500,
    merging them and choosing each name took 78 s with such a link, and 3 s without it.

### For the owner to decide
None of these breaks a rule, but each could mislead a user. Worst first:

1. **A new mistake can push aside an old, correct link, and nobody is told.** Bo goes offline. Ann sets a
   detail and links Tom as May's parent. After `wait 1000`, Bo links May as Tom's parent and reconnects.
   His link ranks first, since he has made fewer edits, so Ann's is set aside on every copy. Only `show`
   and `log` say so.
2. **`log` can name the wrong edit as replacing a value.** While apart, Ann sets `born` to 1901 and then
   1903, and Bo to 1900 and then 1902. `log` says `born 1901 [born replaced by bo#2]`, though Bo never had
   that value, and by NOTES.md it was Ann's 1903 that replaced it. The ticket on disputes kept this remark.
3. **A `remove` that "isn't confirmed" can still be final.** After `ann: crash saving 100`, `ann: remove tom`,
   a restart and `settle`, Tom is gone from every copy. The restart doesn't say that the edit was kept.
4. **A dispute can show two values that look the same.** `Renée` with one character for `é`, and with a
   combining accent, gives `Disputed name: 'Renée' or 'Renée'`. A pasted tab, or the direction mark in a
   Hebrew name, is printed as U+FFFD, and `choose` then refuses the value as it's printed.
5. **Two apostrophes outside quotes vanish.** `ann: add pat O'Brien-O'Neil` adds `OBrien-ONeil`, as a shell
   would. A single one stops the script.
6. **A waiting link blocks `remove`, and can't be unlinked.** If Ann gets Bo's link of Tom to May but not May
   herself, `remove tom` says that he still has a link, and `unlink tom bo/may` that there's no such entry.
   She's stuck until a copy that has May comes online.
