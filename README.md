# Offline family tree merger

Several relatives each keep a copy of a fictional family tree. They edit their copies offline, and
exchange the edits later. This program has the rules that each copy follows, so that the copies agree
and nobody becomes their own ancestor. It runs the copies in a simulator, where messages are lost,
delayed and repeated, and a copy can crash and restart from what it saved. The disks are simulated too,
so nothing is kept between runs.

## Running it
You write a script that says what the relatives do, and the program prints what comes of it. This one
is in examples/parents.txt:

    relatives ann bo
    ann: add ada "Ada Reed"
    ann: add tom "Tom Reed"
    settle

    # While they're apart, each takes a different one for the parent.
    bo: offline
    ann: link ada tom
    bo: link ann/tom ann/ada
    bo: online
    settle
    bo: show

Build the program, which writes tmp/main, and then run the script:

    stet build
    tmp/main run examples/parents.txt

It prints each edit as it's made, and then Bo's tree. Together the two links would close a loop, so every
copy sets the same one aside, and says why:

    ann#1 add ann/ada 'Ada Reed'
    ann#2 add ann/tom 'Tom Reed'
    Settled after 1 tick: ann, bo.
    ann#3 link ann/ada ann/tom
    bo#1 link ann/tom ann/ada
    Settled after 2 ticks: ann, bo.
    bo's tree, from 4 edits:
      Ada Reed (ann/ada)
        child: Tom Reed (ann/tom)
      Tom Reed (ann/tom)
        parent: Ada Reed (ann/ada)
      Set aside: bo#1 link ann/tom ann/ada
        It would make Tom Reed (ann/tom) their own ancestor:
          Tom Reed (ann/tom) is a parent of Ada Reed (ann/ada), by this edit
          Ada Reed (ann/ada) is a parent of Tom Reed (ann/tom), by ann#3

There are two longer scripts to try. In examples/loop.txt two harmless merges close a loop together, and
in examples/duplicate.txt two entries are merged and then separated.

The program can also make up scripts. The first command below makes one up and runs it, and the second
checks the rules on 500 of them. The same script and `--seed` always give the same run.

    tmp/main invent --seed 7 | tmp/main run --seed 7
    tmp/main check --runs 500 --relatives 4

It exits with 1 for a mistake in a script, with 2 for a wrong option or an unreadable file, and with 3 if
`check` finds a broken rule.

## Scripts
`run` reads a file, or standard input. Words are quoted as in a shell, and `#` begins a comment.
Ann's entry `tom` is `ann/tom` to everyone, and she can leave off the `ann/`.

**Put double quotes around anything with an apostrophe,** as in `"O'Brien-O'Neil"`. Without them, two
apostrophes vanish, and a single one stops the script.

| Command | What it does |
|-|-|
| `relatives ann bo cy` | Names the copies. This comes first |
| `network loss=30 repeat=20 delay=4` | Loses 30% of messages, repeats 20%, and takes 1 to 4 ticks. The defaults are 0, 0 and 1 |
| `wait 10` | Lets ten ticks pass. No time passes between other commands |
| `settle` | Waits until all who are running and online hold the same edits |
| `status` | Prints the traffic so far, and the state of each copy |
| `ann: add tom "Tom Reed"` | Adds an entry |
| `ann: set tom born 1901` | Sets a detail, including `name`, but not `parent` or `child`. `""` erases it |
| `ann: disputes`, `ann: disputes tom` | Lists the details that are disputed, for everyone or just for Tom |
| `ann: choose tom born 1901` | Settles a dispute with one of its values |
| `ann: link tom bo/may`, `ann: unlink tom bo/may` | Makes Tom a parent of May, or undoes that |
| `ann: merge tom bo/thomas`, `ann: separate tom bo/thomas` | Makes two entries one person, or undoes that |
| `ann: remove tom` | Removes an entry, once it's unlinked and separated. Its tag stays taken |
| `ann: show`, `ann: log` | Prints her tree with what's set aside and why, or every edit with what became of it |
| `ann: offline`, `ann: online` | Cuts her off, or reconnects her. She can edit either way |
| `ann: crash`, `ann: restart` | Stops her node, or starts it from its disk |
| `ann: crash saving 40` | Crashes her node once 40% of its next save is written |

An unlink or a separation can bring back an edit that was set aside, and that can push a later one
aside. Its confirmation lists both kinds together, in order of rank:

    ann#7 separate ann/ada ann/addie, withdrawing ann#5
      Now in effect: bo#1 link ann/addie ann/may
      Now set aside: ann#6 link ann/may ann/addie

A merge, or two relatives who set the same detail while apart, can leave a person with values that
disagree. `show` gives the latest, and then the dispute. `disputes` says which edits gave the values,
and `log` marks each that differs from the one shown, as in `[born disputed by bo#2]`. A value that's
been replaced is marked with the latest edit that replaces it, as in `[born replaced by ann#3]`.

    Granny (ann/ada = bo/granny)
      born: about 1900
      Disputed name: 'Ada Louise Reed' or Granny
      Disputed born: '3 May 1901' or 'about 1900'

`choose` takes any of the person's entries, and sets the value on the entry that gave it, or the latest
one if several did. So a separation won't leave Ada with Granny's date. A plain `set` settles a dispute
too, and stays with the entry that it named.

**Values that look alike can differ,** since they're compared byte by byte. `Renée` with one character
for `é` isn't `Renée` with a combining accent, and a tab or a direction mark is printed as `�`. If
`choose` refuses a value as it's printed, use `set`.

A removed entry is gone from `show` and `disputes`, and `log` marks its values, as in
`[removed by ann#4]`. But if Bo links or merges Tom, or sets one of his details, before he hears that
Ann removed him, Tom stays on every copy, and `show` says why. Anyone can then remove him again.

    Held back: ann#3 remove ann/tom
      It would take away bo#1 set ann/tom born 1901

To keep him, set any of his details, even to the value that it has. That cancels the removals of him
that your copy has, and so does a `choose` that's printed with his entry, separating him, or withdrawing
one of his links. The confirmation ends with those removals, and `log` marks them `[canceled by ann#4]`.

    ann#4 set ann/tom name Tom
      Now canceled: ann#3 remove ann/tom

## How it decides
- **Rank.** Edits are ordered by Lamport time, and then by their author's name, so an edit ranks
  after all that its author had seen. A copy works out its tree from its edits in that order.
  **Rank isn't the order in which things happened.** Someone who has long been offline can make an edit
  today that ranks before yours of last month, so their new link can set your old one aside.
- **Conflicts.** For a detail, the later edit wins, among all the entries of a merged person. For a
  loop, the earlier edits stand, and the one that would close it is set aside until the loop is gone.
- **Disputes.** A set records which values of that detail its author had for that person, and
  replaces those for as long as they're on one person with it. A value that nothing replaces is open,
  and a detail is disputed if its open values differ.
- **Separating.** A separation withdraws merges, and the tree is then as if they'd never been made.
  A change to a merged person stays with the entry that it named.
- **Removing.** A removal records which of the entry's values its author had. The entry is gone while
  no link or merge names it, and each of its values is replaced by a removal or by a set on that entry.
  So a removal never wins over an edit that its author hadn't seen.
- **Canceling.** An unlink cancels the removals of each entry that its links name, a separation those
  of its two entries, and a set or a choice those of its own. Each cancels only removals that its author
  had, so one that's still on its way can take the entry once nothing holds it back.
- **Catching up.** A new edit is sent to every peer once. On each tick, a copy also tells one peer,
  in turn, how many edits it has from each author, and the peer sends the rest.

## What's proved
`stet prove` proves what's listed here for every input, within three limits:
- The proofs cover the calls that return, so none rules out a panic.
- They stop at the edits, trees and lists that a copy works out. Reading a script, printing, and which
  reason a refusal gives are only tested.
- Parts of those that are marked † suppose that a copy's edits are well formed: no two have the same
  number, only links and merges are withdrawn, and no removal is canceled before it's made. That this
  holds for edits from peers is only tested.

An *entry* is what one `add` makes, and a *person* is one entry, or several that are merged. An unlink or
a separation *withdraws* links or merges. An entry is *gone* once its removal has taken effect.

### The tree
- **Copies agree.** Copies that hold the same edits have the same tree, whatever order the edits arrived
  in. They set aside the same edits for the same reasons, and have the same disputes in the same order.
- **Nobody is their own ancestor,** in any tree, made from any edits.
- **Only a loop sets an edit aside.**† A link or a merge that hasn't been withdrawn is in effect, waits for
  an entry that hasn't arrived, or is set aside. One that's set aside comes with a real loop, made of
  itself and earlier edits that are in effect.
- **The tree shows what the edits say.**† It has every entry that was added and isn't gone. Its people and
  their parents are just what the merges and links in effect make them, and each detail has the last value
  that was given to any of that person's entries. No entry is gone while a link or a merge that hasn't been
  withdrawn names it.

### Crashes and catching up
- **A confirmed edit is saved.** A copy doesn't confirm or send a new edit until it has saved it. In the
  simulator, no crash, cut-off save or restart loses an edit that a copy has held or confirmed, and the copy
  never confirms another with the same number. That's proved of the simulated disk, which loses only the
  end of a save.
- **A peer sends what's missing.** A copy never tells a peer that it has an edit that it lacks. The peer
  answers with every edit it has that the copy lacks, and the copy keeps each one that reaches it, unless
  its save is cut off. That every copy gets every edit in the end is only tested.

### Separating and unlinking
- **A separation undoes the merges.**† `separate` is never refused for two different entries that the copy
  has and that merges join. It withdraws only the merges that it has to, and cancels just the removals of
  those two entries that the copy had. Its author then sees both entries, as different people. On any copy
  that has the separation and all that its author had, the tree is as if those merges and removals had
  never been made.

  That isn't always the tree from before the merge. A link that was unlinked meanwhile stays so, and an
  edit that the merge had blocked can come back and set a link aside. A merge that the author hadn't seen
  can still join the two again, and a removal that they hadn't seen can still take one away.
- **An unlink takes just the links that it names.**† It withdraws the remaining links from any entry of the
  parent to any entry of the child. If the two are one person, it withdraws just those that name exactly
  those entries, in that order. If the tree has both entries, it's refused just when there's no such link.
  `unlink a b` never withdraws a `link b a` of two different entries.
- **The list of what either one changed is right.**† It has just the edits that went from set aside to in
  effect, or the other way. Each is there once, marked the right way and in order of rank. That it's made
  from the right copy's edits, and only once the edit is confirmed, is only tested.

### Details and disputes
- **No value is hidden.**† Once its entry has arrived, each value is shown, or is listed in a dispute, or is
  replaced by a later edit on the same person. If its entry is gone, a removal of that entry or a later set
  on it replaces it. A `set` or a `choose` replaces just the values of that detail that its author's copy
  had for that person. A dispute lists all the values of its detail that nothing replaces, and there's one
  just when those differ. Which order disputes and their values come in is only tested.
- **A choice moves no value.** `choose` only gives an entry a value that it already had for that detail. If
  the tree has the entry that you name, it's refused just when the value isn't a disputed one. If several
  of the disputed values are that same text, it takes the entry of the latest.
- **A set is refused for just three reasons.** They are that the copy lacks the entry, that the entry is
  gone, and that the detail's name is empty, `parent` or `child`.
- **The right edit is found to replace a value.** It's the latest `set` or `choose` on the same person that
  does, and none is found if none does. Which remark `log` then prints is only tested.

### Removing
- **A removal takes just its own entry.**† On any copy, it makes no difference to which other entries are in
  the tree. It replaces just the values that its author's copy had for that entry, and the entry is then
  gone from that copy. It may not stay gone, since an edit that the author hadn't seen can hold the removal
  back or cancel it. That everyone else keeps the same details, disputes and links is only tested.
- **No other request takes an entry.**† The edit that any request but `remove` makes leaves every entry in
  its author's tree.
- **A removal is refused for just three reasons.** They are that the copy lacks the entry, that the entry is
  gone, and that a link or a merge that hasn't been withdrawn names it.
- **An edit cancels the right removals.** They are just those that its author's copy had, and that weren't
  yet canceled, of the entries that "Canceling" gives above. A link or a merge cancels none. The list of them
  has just the removals that are canceled now and weren't before, in order of rank. That the confirmation
  prints that list, and prints it last, is only tested.

## What's only tested
`stet test --scripts` runs the tests. One of those on speed needs valgrind, and is skipped without it.
Besides the gaps that are named above, these rest on tests alone:
- The proofs take the order of rank from the code, and also which edits an edit withdraws or cancels.
- A journal, which is the file of edits that a copy saves, still opens if an older version wrote it, and
  its edits replace and cancel no more than they did then.
- Where merges form a chain, the tests say which of them `separate` prefers to withdraw.
- `add`, `link` and `merge` are refused only when they should be. The quick test that clears a harmless
  link or merge is proved never to clear one that closes a loop.
- A copy takes its peers in turn, and every copy catches up once the network is mended.
- Two relatives never share an edit's number, which rests on each copy having its own name.
- The simulator hands each request and message to the right copy, and the copy saves the very edit that
  was worked out for the request, with what it replaces or cancels.
- Scripts, `settle` and the simulated network work as this page says, and so does all that's printed. For
  example, `show` leaves out erased details.

The tests also compare the program with a plain model of the rules, on random histories. That covers the
tree, refusing a loop, `unlink`, what an unlink or a separation prints, disputes, `choose` and `remove`.

`check` watches the copies as each script runs. It looks for copies that disagree, someone who is their own
ancestor, an edit that's set aside without a loop, a separation that doesn't give both entries back, a lost
edit, a number that's used twice, a hidden value and a copy that doesn't catch up. It judges each tree with
code of its own. No real copy breaks a rule, so its tests give it ones that do. `invent` makes no removals,
so `check` doesn't try them.

## How large a tree can be
Each request looks through all of a copy's edits, so a script's time grows with the square of its
length. One that enters 3,000 people takes under a second, 10,000 about ten seconds, and 30,000
about two minutes. A `set` or a `choose` on a merged person takes about as long as two merges.
`show`, `log`, `disputes`, `unlink`, `separate` and a link or a merge that might close a loop go
through every link and merge, which takes a few milliseconds for 3,000 people, in whatever order they
were entered. So does a `set` or a `choose` if another entry has that detail, and a merge among them
might be set aside or waiting. Separating two merged copies of 1,500 takes about five seconds, or
twenty if they have six details each, or if hundreds of their merges are set aside. Forty relatives
who entered 100 people each while apart catch up in about two seconds on a faultless network. If
they take turns instead, and settle after each, entering and catching up take about twenty in all.

## Where things are
| To find | Look in |
|-|-|
| The rules that one copy follows | src/node.stet, and the modules that it leads to |
| The world around the copies | src/simulator.stet |
| What the claims say of each request | src/requests.stet and src/request_claims.stet |
| The words that the claims use | src/meaning.stet for a tree, and src/removal.stet for an entry that's gone |
| The lemmas behind the claims | src/proofs/ |
| How `check` judges a tree | src/inspection.stet |
| Whole scripts and what they print, by subject | src/transcripts/ |
| The plain model, and the tests that use it | src/model/ |
| Tests of the built program, and of its speed | test/ |
| The rules that must always hold, and the finer ones | NOTES.md |
