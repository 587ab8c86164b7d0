# Offline family tree merger

Relatives each edit their own copy of a fictional family tree offline, and exchange edits later.
This has the rules that each copy follows, and a simulator that runs them while messages are lost,
delayed and repeated, and nodes crash and restart from what they saved.

    stet build                                  # writes tmp/main
    tmp/main run examples/loop.txt              # two harmless merges close a loop together
    tmp/main run examples/duplicate.txt         # a merge, and a separation
    tmp/main invent --seed 7 | tmp/main run --seed 7    # make up a script, and run it
    tmp/main check --runs 500 --relatives 4     # check the rules on many such scripts

Part of what the first one prints:

    Set aside: bo#4 merge bo/jack ann/john
      It would make Jack Reed (bo/jack) their own ancestor:
        Jack Reed (bo/jack) is the same person as John Reed (ann/john), by this edit
        John Reed (ann/john) is a parent of Will Reed (ann/will), by ann#3
        Will Reed (ann/will) is the same person as William Reed (bo/william), by ann#4
        William Reed (bo/william) is a parent of Jack Reed (bo/jack), by bo#3

It exits with 1 for a mistake in a script, 2 for a wrong option or an unreadable file, and 3 if
`check` finds a broken rule. The same script and `--seed` always give the same run.

## Scripts
`run` reads a file, or standard input. Words are quoted as in a shell, and `#` begins a comment.
Ann's entry `tom` is `ann/tom` to everyone, and she can leave off the `ann/`.

**Put double quotes around anything with an apostrophe,** as in `"O'Brien-O'Neil"`. Without them, two
apostrophes vanish, and a single one stops the script.

| Command | What it does |
|-|-|
| `relatives ann bo cy` | Names the copies. This comes first |
| `network loss=30 repeat=20 delay=4` | Loses 30% of messages, repeats 20%, and takes 1 to 4 ticks. The defaults are 0, 0 and 1 |
| `wait 10` | Lets ten ticks pass. No time passes between other commands |
| `settle` | Waits until all who are running and online hold the same edits |
| `status` | Prints the traffic so far, and the state of each copy |
| `ann: add tom "Tom Reed"` | Adds an entry |
| `ann: set tom born 1901` | Sets a detail, including `name`, but not `parent` or `child`. `""` erases it |
| `ann: disputes`, `ann: disputes tom` | Lists the details that are disputed, for everyone or just for Tom |
| `ann: choose tom born 1901` | Settles a dispute with one of its values |
| `ann: link tom bo/may`, `ann: unlink tom bo/may` | Makes Tom a parent of May, or undoes that |
| `ann: merge tom bo/thomas`, `ann: separate tom bo/thomas` | Makes two entries one person, or undoes that |
| `ann: remove tom` | Removes an entry, once it's unlinked and separated. Its tag stays taken |
| `ann: show`, `ann: log` | Prints her tree with what's set aside and why, or every edit with what became of it |
| `ann: offline`, `ann: online` | Cuts her off, or reconnects her. She can edit either way |
| `ann: crash`, `ann: restart` | Stops her node, or starts it from its disk |
| `ann: crash saving 40` | Crashes her node once 40% of its next save is written |

An unlink or a separation can bring back an edit that was set aside, and that can push a later one
aside. Its confirmation lists both kinds together, in order of rank:

    ann#7 separate ann/ada ann/addie, withdrawing ann#5
      Now in effect: bo#1 link ann/addie ann/may
      Now set aside: ann#6 link ann/may ann/addie

A merge, or two relatives who set the same detail while apart, can leave a person with values that
disagree. `show` gives the latest, and then the dispute. `disputes` says which edits gave the values,
and `log` marks each that differs from the one shown, as in `[born disputed by bo#2]`. A value that's
been replaced is marked with the latest edit that replaces it, as in `[born replaced by ann#3]`.

    Granny (ann/ada = bo/granny)
      born: about 1900
      Disputed name: 'Ada Louise Reed' or Granny
      Disputed born: '3 May 1901' or 'about 1900'

`choose` takes any of the person's entries, and sets the value on the entry that gave it, or the latest
one if several did. So a separation won't leave Ada with Granny's date. A plain `set` settles a dispute
too, and stays with the entry that it named.

**Values that look alike can differ,** since they're compared byte by byte. `Renée` with one character
for `é` isn't `Renée` with a combining accent, and a tab or a direction mark is printed as `�`. If
`choose` refuses a value as it's printed, use `set`.

A removed entry is gone from `show` and `disputes`, and `log` marks its values, as in
`[removed by ann#4]`. But if Bo links or merges Tom, or sets one of his details, before he hears that
Ann removed him, Tom stays on every copy, and `show` says why. Anyone can then remove him again.

    Held back: ann#3 remove ann/tom
      It would take away bo#1 set ann/tom born 1901

To keep him, set any of his details, even to the value that it has. That cancels the removals of him
that your copy has, and so does a `choose` that's printed with his entry, separating him, or withdrawing
one of his links. The confirmation ends with those removals, and `log` marks them `[canceled by ann#4]`.

    ann#4 set ann/tom name Tom
      Now canceled: ann#3 remove ann/tom

## How it decides
- **Rank.** Edits are ordered by Lamport time, and then by their author's name, so an edit ranks
  after all that its author had seen. A copy works out its tree from its edits in that order.
  **Rank isn't the order in which things happened.** Someone who has long been offline can make an edit
  today that ranks before yours of last month, so their new link can set your old one aside.
- **Conflicts.** For a detail, the later edit wins, among all the entries of a merged person. For a
  loop, the earlier edits stand, and the one that would close it is set aside until the loop is gone.
- **Disputes.** A set records which values of that detail its author had for that person, and
  replaces those for as long as they're on one person with it. A value that nothing replaces is open,
  and a detail is disputed if its open values differ.
- **Separating.** A separation withdraws merges, and the tree is then as if they'd never been made.
  A change to a merged person stays with the entry that it named.
- **Removing.** A removal records which of the entry's values its author had. The entry is gone while
  no link or merge names it, and each of its values is replaced by a removal or by a set on that entry.
  So a removal never wins over an edit that its author hadn't seen.
- **Canceling.** An unlink cancels the removals of each entry that its links name, a separation those
  of its two entries, and a set or a choice those of its own. Each cancels only removals that its author
  had, so one that's still on its way can take the entry once nothing holds it back.
- **Catching up.** A new edit is sent to every peer once. On each tick, a copy also tells one peer,
  in turn, how many edits it has from each author, and the peer sends the rest.

src/node.stet is where a copy's rules begin, and src/simulator.stet is the world around them.

## What's proved
The numbers are those of the rules in NOTES.md. src/meaning.stet defines the words that the claims on
a tree use, and src/removal.stet defines when an entry is gone. The proofs share these limits:
- They cover the calls that return, so none rules out a panic.
- They stop at the edits, trees and lists that a copy works out. Reading a script, printing, and which
  reason a refusal gives are only tested.
- Parts of 3, 4, 7, 8, 9, 12 and 14 suppose that a copy's edits are well formed: no two have the same number,
  only links and merges are withdrawn, and no removal is canceled before it's made. That this holds
  for edits from peers is only tested.

Within those limits:

1. Copies that hold the same edits have the same tree, with the same edits set aside for the same
   reasons, whatever order the edits arrived in.
2. In any tree, made from any edits, nobody is their own ancestor.
3. A link or a merge that hasn't been withdrawn is in effect, waits for an entry that hasn't arrived, or
   is set aside. One that's set aside comes with a real loop, made of itself and earlier edits that are
   in effect.

   The tree has every entry that was added and isn't gone. Its people and their parents are just what
   the merges and links in effect make them, and each detail has the last value that was given to any
   of that person's entries. No entry is gone while a link or a merge that hasn't been withdrawn names it.
4. `separate` is never refused for two different entries that the copy has and that merges join. It
   withdraws only the merges that it has to, and cancels just the removals of those two entries that
   the copy had. Its author then sees both entries, as different people. On any copy that has the
   separation and all that its author had, the tree is as if those merges and removals had never been made.

   That isn't always the tree from before the merge. A link that was unlinked meanwhile stays so, and an
   edit that the merge had blocked can come back and set a link aside. A merge that the author hadn't seen
   can still join the two again, and a removal that they hadn't seen can still take one away.
5. A copy doesn't confirm or send a new edit until it has saved it. In the simulator, no crash, cut-off
   save or restart loses an edit that a copy has held or confirmed, and the copy never confirms another
   with the same number. That's proved of the simulated disk, which loses only the end of a save.
6. A copy never tells a peer that it has an edit that it lacks. The peer answers with every edit it
   has that the copy lacks, and the copy keeps each one that reaches it, unless its save is cut off.
   That every copy gets every edit in the end is only tested.
7. `unlink` withdraws just the remaining links from any entry of the parent to any entry of the child.
   If the two are one person, it withdraws just those that name exactly those entries, in that order.
   If the tree has both entries, it's refused just when there's no such link. `unlink a b` never
   withdraws a `link b a` of two different entries.
8. The list of what an `unlink` or a `separate` changed has just the edits that went from set aside to
   in effect, or the other way. Each is there once, marked the right way and in order of rank. That it's
   made from the right copy's edits, and only once the undo is confirmed, is only tested.
9. Once its entry has arrived, each value is shown, or is listed in a dispute, or is replaced by a later
   edit on the same person. If its entry is gone, a removal of that entry or a later set on it replaces it.
   A `set` or a `choose` replaces just the values of that detail that its author's copy had for that person.
   A dispute lists all the values of its detail that nothing replaces, and there's one just when those
   differ. Which order disputes and their values come in is only tested.
10. Copies that hold the same edits have the same disputes in the same order, whatever order the edits
    arrived in. By 5, a restart loses none of those edits.
11. `choose` only gives an entry a value that it already had for that detail. If the tree has the entry
    that you name, it's refused just when the value isn't a disputed one. If several of the disputed
    values are that same text, it takes the entry of the latest.
12. On any copy, a removal makes no difference to which other entries are in the tree. It replaces just
    the values that its author's copy had for that entry, and the entry is then gone from that copy. It
    may not stay gone: an edit that the author hadn't seen can hold the removal back or cancel it.
    That everyone else keeps the same details, disputes and links is only tested.
13. `remove` is refused just when the copy lacks the entry, the entry is gone, or a link or a merge that
    hasn't been withdrawn names it.
14. The edit that any request but `remove` makes leaves every entry in its author's tree.
15. A new edit cancels just the removals that its author's copy had, and that weren't yet canceled, of
    the entries that "Canceling" gives above. A link or a merge cancels none. The list of them has just
    the removals that are canceled now and weren't before, in order of rank. That the confirmation
    prints that list, and prints it last, is only tested.
16. For each value, the edit that's found to replace it is the latest `set` or `choose` on the same person
    that does, and none is found if none does. Which remark `log` then prints is only tested.

`set` is refused just when the copy lacks the entry, the entry is gone, or the detail's name is empty,
`parent` or `child`.

## What's only tested
- The order of rank, and reading which edits an edit withdraws or cancels. The proofs take both from
  the code.
- That a journal from before there were disputes, or removals, still opens, and that an `unlink`, a `set`
  or a `choose` that was saved before those could cancel removals cancels none.
- Which of several merges in a chain `separate` prefers, and that `add`, `link` and `merge` are
  refused only when they should be. Refusing a loop, `unlink`, what an undo prints, disputes, `choose`,
  `remove` and the tree itself are compared with a plain model of the rules, on random histories. The
  quick test that clears a harmless link or merge is proved never to clear one that closes a loop.
- That a copy takes its peers in turn, and that every copy catches up once the network is mended.
- That two relatives never share an edit's number, which rests on each node having its own name.
- That the simulator hands each request and message to the right copy, and that the copy saves the
  very edit that was worked out for the request, with what it replaces or cancels.
- Scripts, `settle`, the simulated network and all that's printed, including that `show` leaves out
  erased details.

`check` looks at rules 1 to 6, 9 and 10 as it runs, and judges each tree with code of its own
(src/inspection.stet). No real copy breaks a rule, so its tests give it ones that do. `invent` makes no
removals, so `check` doesn't try them.

Each request looks through all of a copy's edits, so a script's time grows with the square of its
length. One that enters 3,000 people takes under a second, 10,000 about ten seconds, and 30,000
about two minutes. A `set` or a `choose` on a merged person takes about as long as two merges.
`show`, `log`, `disputes`, `unlink`, `separate` and a link or a merge that might close a loop go
through every link and merge, which takes a few milliseconds for 3,000 people, in whatever order they
were entered. So does a `set` or a `choose` if another entry has that detail, and a merge among them
might be set aside or waiting. Separating two merged copies of 1,500 takes about five seconds, or
twenty if they have six details each, or if hundreds of their merges are set aside. Forty relatives
who entered 100 people each while apart catch up in about three seconds on a faultless network.

Disks are simulated too: nothing is kept between runs.
