# Offline family tree merger

Relatives each edit their own copy of a fictional family tree offline, and exchange edits later.
This has the rules that each copy follows, and a simulator that runs them while messages are lost,
delayed and repeated, and nodes crash and restart from what they saved.

    stet build                                  # writes tmp/main
    tmp/main run examples/loop.txt              # two harmless merges close a loop together
    tmp/main run examples/duplicate.txt         # a merge, and a separation
    tmp/main invent --seed 7 | tmp/main run --seed 7    # make up a script, and run it
    tmp/main check --runs 500 --relatives 4     # check the rules on many such scripts

Part of what the first one prints:

    Set aside: bo#4 merge bo/jack ann/john
      It would make Jack Reed (bo/jack) their own ancestor:
        Jack Reed (bo/jack) is the same person as John Reed (ann/john), by this edit
        John Reed (ann/john) is a parent of Will Reed (ann/will), by ann#3
        Will Reed (ann/will) is the same person as William Reed (bo/william), by ann#4
        William Reed (bo/william) is a parent of Jack Reed (bo/jack), by bo#3

It exits with 1 for a mistake in a script, 2 for a wrong option or an unreadable file, and 3 if
`check` finds a broken rule. The same script and `--seed` always give the same run.

## Scripts
`run` reads a file, or standard input. Words are quoted as in a shell, and `#` begins a comment.
Ann's entry `tom` is `ann/tom` to everyone, and she can leave off the `ann/`.

| Command | What it does |
|-|-|
| `relatives ann bo cy` | Names the copies. This comes first |
| `network loss=30 repeat=20 delay=4` | Loses 30% of messages, repeats 20%, and takes 1 to 4 ticks. The defaults are 0, 0 and 1 |
| `wait 10` | Lets ten ticks pass. No time passes between other commands |
| `settle` | Waits until all who are running and online hold the same edits |
| `status` | Prints the traffic so far, and the state of each copy |
| `ann: add tom "Tom Reed"` | Adds an entry |
| `ann: set tom born 1901` | Sets any detail, including `name`. `""` erases it |
| `ann: link tom bo/may`, `ann: unlink tom bo/may` | Makes Tom a parent of May, or undoes that |
| `ann: merge tom bo/thomas`, `ann: separate tom bo/thomas` | Makes two entries one person, or undoes that |
| `ann: show`, `ann: log` | Prints her tree with what's set aside and why, or every edit with what became of it |
| `ann: offline`, `ann: online` | Cuts her off, or reconnects her. She can edit either way |
| `ann: crash`, `ann: restart` | Stops her node, or starts it from its disk |
| `ann: crash saving 40` | Crashes her node once 40% of its next save is written |

## How it decides
- **Rank.** Edits are ordered by Lamport time, and then by their author's name, so an edit ranks
  after all that its author had seen. A copy works out its tree from its edits in that order.
- **Conflicts.** For a detail, the later edit wins, among all the entries of a merged person. For a
  loop, the earlier edits stand, and the one that would close it is set aside until the loop is gone.
- **Separating.** A separation withdraws merges, and the tree is then as if they'd never been made.
  A change to a merged person stays with the entry that it named.
- **Catching up.** A new edit is sent to every peer once. On each tick, a copy also tells one peer,
  in turn, how many edits it has from each author, and the peer sends the rest.

src/node.stet is where a copy's rules begin, and src/simulator.stet is the world around them.

## What's proved
- Copies that hold the same edits have the same tree, with the same edits set aside for the same
  reasons, whatever order the edits arrived in.
- In any tree, made from any edits, nobody is their own ancestor.
- The graph of links and merges turns one down only if it would close a loop, and returns that loop.
  Feeding it the edits, and showing all that it accepted, are only tested.
- After a separation, the tree is exactly what it would be without the merges that it withdraws.
  Choosing those merges is only tested.
- The answer to a copy's summary has every edit that the peer holds and the copy lacks.
- A copy doesn't confirm or send a new edit until a save has succeeded, and doesn't give it the
  number of one that it holds. What the save holds, and reading it back, are only tested.

## What's only tested
- People, details, links and what's set aside match a plain model of the rules, on random histories.
- No crash loses a confirmed edit or reuses its number, wherever a save is cut off.
- Every copy catches up once the network is mended. `check` looks at this and the last point, and
  at loops and agreement, as it runs.
- Scripts, the simulator and all that's printed.

The tree is worked out afresh for each link or merge, so a script's time grows with the square of
its length, or faster if there are hundreds of generations. One that enters 3,000 people takes about
4 seconds, and 10,000 nearly two minutes. Disks are simulated too: nothing is kept between runs.
