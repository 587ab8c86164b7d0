// These tests run the real main on a simulated machine.
import server/scenarios { CommandResult, run_command }
import ./audit { Copies }
import ./faults { FaultyCopies }

with scenarios

fn with_tool(scene: fn()) { scenarios.run(main, autostart: false, scene) }

// Expects the script to run to its end, and to print just this.
fn expect_output(input: Str, stdout: Str) {
  with_tool(() => {
    expect run_command("run", input: input) == CommandResult { stdout }
  })
}

fn mistake(message: Str) -> CommandResult {
  CommandResult { exit_code: 1, stderr: "family-tree: {message}\n" }
}

test "a script's mistakes stop it, and name the line" {
  with_tool(() => {
    expect run_command("run", input: "\nsettle\n")
      == mistake("line 2: a script begins with `relatives NAME...`")
    expect run_command("run", input: "relatives ann\nrelatives bo\n")
      == mistake("line 2: the relatives have already been named")
    expect run_command("run", input: "relatives ann\nbo: show\nann: show\n")
      == mistake("line 2: bo isn't one of the relatives")
    expect run_command("run", input: "relatives ann\nann: remove tom may\n")
      == mistake("line 2: expected `ann: remove ENTRY`")
    expect run_command("run x")
      == CommandResult { exit_code: 2, stderr: "family-tree: \"x\": no such file or folder\n" }
  })
}

test "refusals and crashes are reported, and the script goes on" {
  input = """
    relatives ann bo
    ann: add tom Tom
    ann: add tom Tim
    ann: link tom tom
    ann: merge tom tom
    ann: merge tom bo/tom
    ann: add ada Ada
    ann: unlink tom ada
    ann: separate tom ada
    bo: crash saving 50
    ann: crash saving 99
    ann: add eve Eve
    ann: add eve Eve
    wait 1
    bo: show
    bo: log
    settle
    ann: restart
    bo: restart
    network loss=100
    settle
    bo: offline
    status
    """
  stdout = """
    ann#1 add ann/tom Tom
    ann's copy refuses:
      There is already an entry ann/tom.
    ann's copy refuses:
      It would make Tom (ann/tom) their own ancestor:
        Tom (ann/tom) is a parent of Tom (ann/tom), by this edit
    ann's copy refuses:
      That names ann/tom twice.
    ann's copy refuses:
      This copy has no entry bo/tom.
    ann#2 add ann/ada Ada
    ann's copy refuses:
      ann/tom isn't linked as a parent of ann/ada.
    ann's copy refuses:
      ann/tom and ann/ada aren't merged.
    ann crashed while saving, so the edit isn't confirmed.
    ann's copy is down.
    bo crashed while saving edits from a peer.
    bo's copy is down.
    bo's copy is down.
    Settled after 0 ticks: nobody is reachable.
    Can't settle: every message is lost.
    Tick 1: 2 messages sent, 0 repeated, 1 lost, 1 delivered.
      ann: online, 2 edits
      bo: offline, 0 edits

    """
  expect_output(input, stdout)
}

test "a crash stops a copy until it restarts, which calls off a crash that's planned" {
  input = """
    relatives ann
    ann: crash saving 50
    ann: crash
    ann: add tom Tom
    ann: restart
    ann: add tom Tom
    """
  expect_output(input, "ann's copy is down.\nann#1 add ann/tom Tom\n")
}

test "a name can't send control codes to the terminal" {
  with_tool(() => {
    shown = run_command("run", input: "relatives ann\nann: add tom $'T\\x1bm'\nann: show\n").stdout
    expect shown.ends_with("  T\u{fffd}m (ann/tom)\n")
  })
}

const duplicate_example: [u8] = embed "../examples/duplicate.txt"
const loop_example: [u8] = embed "../examples/loop.txt"

test "the examples end the same way whatever the network does" (seed: Int) {
  files: [(Str, [u8])] = [("duplicate", duplicate_example), ("loop", loop_example)]
  scenarios.run(main, autostart: false, files: files, () => {
    separated = run_command("run duplicate --seed={seed}").stdout
    expect separated.contains(
      "  Ada Reed (ann/ada)\n    born: 1901\n    home: York\n    child: Tom Reed"
    )
    expect separated.contains("  Adelaide Reed (bo/adelaide)\n    born: 1902\n    parent: May Hart")

    looped = run_command("run loop --seed={seed}").stdout
    expect looped.count("Set aside:") == 1
      and looped.contains("Set aside: bo#4 merge bo/jack ann/john")
  })
}

test "check counts the edits that the invented script makes" {
  with_tool(() => {
    checked = run_command("check --seed 5 --runs 1 --steps 60")
    expect checked.exit_code == 0
      and checked.stdout.starts_with("Every rule held in 1 run, with:\n")
    edit_count = checked.stdout.lines()[1].words().first() else panic("no count")

    invented = run_command("invent --seed 5 --steps 60").stdout
    expect run_command("run --seed 5", input: invented).stdout
      .contains("ann's tree, from {edit_count} edits:")
  })
}

// The edits, separations, crashes and lost messages that `check` reports.
fn check_counts(options: Str) -> List<Int> {
  run_command("check --steps 100 {options}").stdout
    .lines()[1..]
    .map(
      line => (line.words().first() else "").replace(",", "").to_int()
        else panic("no count in {line}")
    )
}

test "check runs a new script for each seed, and counts what happened in them" {
  with_tool(() => {
    (first, second) = (check_counts("--seed 5 --runs 1"), check_counts("--seed 6 --runs 1"))
    expect first != second and first.all(count => count > 0)
    expect check_counts("--seed 5 --runs 2") == List.filled_by(4, at => first[at] + second[at])

    invented = run_command("invent --seed 5 --steps 100").stdout
    replayed = run_command("run --seed 5", input: "{invented}ann: log\nstatus\n").stdout
    log = replayed.cut_text("ann's log:").1 else panic("no log")
    expect log.count(" separate ") == first[1] and log.contains(" {first[3]} lost,")
  })
}

test "check exits with 3 if a copy is left behind" with Copies = FaultyCopies { fault: :deaf } {
  stdout = """
    A rule is broken after command 71: bo is still missing edits.
    For the script: invent --seed=5 --relatives=3 --steps=60

    """
  with_tool(() => {
    expect run_command("check --seed 5 --steps 60") == CommandResult { exit_code: 3, stdout }
  })
}

test "settle waits for an edit that was sent before every message began to be lost" {
  input = "relatives ann bo\nann: add tom Tom\nnetwork loss=100\nsettle\n"
  expect_output(input, "ann#1 add ann/tom Tom\nSettled after 1 tick: ann, bo.\n")
}

test "status counts a message to a copy that's down as lost" {
  input = "relatives ann bo\nbo: crash\nann: add tom Tom\nwait 5\nstatus\n"
  with_tool(() => {
    expect run_command("run", input: input).stdout.lines()[1]
      == "Tick 5: 6 messages sent, 0 repeated, 5 lost, 0 delivered."
  })
}

test "links that were unlinked from a merged person don't return with a separation" {
  input = """
    relatives ann
    ann: add ada Ada
    ann: add addie Addie
    ann: add tom Tom
    ann: link ada tom
    ann: link addie tom
    ann: merge ada addie
    ann: unlink ada tom
    ann: separate ada addie
    ann: show
    """
  stdout = """
    ann#1 add ann/ada Ada
    ann#2 add ann/addie Addie
    ann#3 add ann/tom Tom
    ann#4 link ann/ada ann/tom
    ann#5 link ann/addie ann/tom
    ann#6 merge ann/ada ann/addie
    ann#7 unlink ann/ada ann/tom, withdrawing ann#4, ann#5
    ann#8 separate ann/ada ann/addie, withdrawing ann#6
    ann's tree, from 8 edits:
      Ada (ann/ada)
      Addie (ann/addie)
      Tom (ann/tom)

    """
  expect_output(input, stdout)
}

test "a detail can't be called parent or child, or have no name" {
  input = """
    relatives ann
    ann: add tom Tom
    ann: set tom parent "Tom (ann/tom)"
    ann: set tom child ""
    ann: set tom "" 1901
    ann: set may parent Tom
    ann: set tom godparent Ada
    ann: show
    """
  stdout = """
    ann#1 add ann/tom Tom
    ann's copy refuses:
      A detail can't be called parent. Use link.
    ann's copy refuses:
      A detail can't be called child. Use link.
    ann's copy refuses:
      A detail needs a name.
    ann's copy refuses:
      This copy has no entry ann/may.
    ann#2 set ann/tom godparent Ada
    ann's tree, from 2 edits:
      Tom (ann/tom)
        godparent: Ada

    """
  expect_output(input, stdout)
}

test "a separation gives back the link that a mistaken merge set aside, and says so" {
  input = """
    relatives ann bo
    ann: add sr "John Reed"
    ann: add jr "Jack Reed"
    settle
    ann: merge sr jr
    bo: link ann/sr ann/jr
    settle
    ann: unlink jr sr
    ann: unlink sr sr
    ann: separate sr jr
    ann: show
    """
  stdout = """
    ann#1 add ann/sr 'John Reed'
    ann#2 add ann/jr 'Jack Reed'
    Settled after 1 tick: ann, bo.
    ann#3 merge ann/sr ann/jr
    bo#1 link ann/sr ann/jr
    Settled after 1 tick: ann, bo.
    ann's copy refuses:
      ann/jr isn't linked as a parent of ann/sr.
    ann's copy refuses:
      ann/sr isn't linked as a parent of ann/sr.
    ann#4 separate ann/sr ann/jr, withdrawing ann#3
      Now in effect: bo#1 link ann/sr ann/jr
    ann's tree, from 5 edits:
      John Reed (ann/sr)
        child: Jack Reed (ann/jr)
      Jack Reed (ann/jr)
        parent: John Reed (ann/sr)

    """
  expect_output(input, stdout)
}

test "an undo doesn't list what it withdraws, and its peers list nothing" {
  input = """
    relatives ann bo cy
    ann: add sr John
    ann: add jr Jack
    settle
    ann: merge sr jr
    bo: link ann/jr ann/sr
    bo: link ann/jr ann/sr
    cy: link ann/sr ann/jr
    settle
    ann: unlink jr sr
    ann: separate sr jr
    settle
    bo: show
    """
  stdout = """
    ann#1 add ann/sr John
    ann#2 add ann/jr Jack
    Settled after 1 tick: ann, bo, cy.
    ann#3 merge ann/sr ann/jr
    bo#1 link ann/jr ann/sr
    bo#2 link ann/jr ann/sr
    cy#1 link ann/sr ann/jr
    Settled after 1 tick: ann, bo, cy.
    ann#4 unlink ann/jr ann/sr, withdrawing bo#1, bo#2
    ann#5 separate ann/sr ann/jr, withdrawing ann#3
      Now in effect: cy#1 link ann/sr ann/jr
    Settled after 1 tick: ann, bo, cy.
    bo's tree, from 8 edits:
      John (ann/sr)
        child: Jack (ann/jr)
      Jack (ann/jr)
        parent: John (ann/sr)

    """
  expect_output(input, stdout)
}

test "an undo lists what it brings back and what it pushes aside" {
  input = """
    relatives ann bo
    ann: add ada Ada
    ann: add addie Addie
    ann: add may May
    ann: link may ada
    settle
    ann: merge ada addie
    bo: link ann/addie ann/may
    settle
    ann: link may addie
    ann: separate ada addie
    ann: unlink addie may
    ann: show
    """
  stdout = """
    ann#1 add ann/ada Ada
    ann#2 add ann/addie Addie
    ann#3 add ann/may May
    ann#4 link ann/may ann/ada
    Settled after 1 tick: ann, bo.
    ann#5 merge ann/ada ann/addie
    bo#1 link ann/addie ann/may
    Settled after 1 tick: ann, bo.
    ann#6 link ann/may ann/addie
    ann#7 separate ann/ada ann/addie, withdrawing ann#5
      Now in effect: bo#1 link ann/addie ann/may
      Now set aside: ann#6 link ann/may ann/addie
    ann#8 unlink ann/addie ann/may, withdrawing bo#1
      Now in effect: ann#6 link ann/may ann/addie
    ann's tree, from 9 edits:
      Ada (ann/ada)
        parent: May (ann/may)
      Addie (ann/addie)
        parent: May (ann/may)
      May (ann/may)
        child: Ada (ann/ada)
        child: Addie (ann/addie)

    """
  expect_output(input, stdout)
}

test "an undo lists nothing until it's confirmed, nor an edit that stays set aside" {
  input = """
    relatives ann bo cy
    ann: add tom Tom
    ann: add thomas Thomas
    settle
    ann: link tom thomas
    bo: merge ann/tom ann/thomas
    cy: link ann/thomas ann/tom
    settle
    ann: crash saving 0
    ann: unlink tom thomas
    ann: restart
    ann: unlink tom thomas
    ann: log
    """
  stdout = """
    ann#1 add ann/tom Tom
    ann#2 add ann/thomas Thomas
    Settled after 1 tick: ann, bo, cy.
    ann#3 link ann/tom ann/thomas
    bo#1 merge ann/tom ann/thomas
    cy#1 link ann/thomas ann/tom
    Settled after 1 tick: ann, bo, cy.
    ann crashed while saving, so the edit isn't confirmed.
    ann#4 unlink ann/tom ann/thomas, withdrawing ann#3
      Now in effect: bo#1 merge ann/tom ann/thomas
    ann's log:
      ann#1 add ann/tom Tom [name disputed by ann#2]
      ann#2 add ann/thomas Thomas
      ann#3 link ann/tom ann/thomas [withdrawn by ann#4]
      bo#1 merge ann/tom ann/thomas
      cy#1 link ann/thomas ann/tom [set aside: it would close a loop with bo#1]
      ann#4 unlink ann/tom ann/thomas, withdrawing ann#3

    """
  expect_output(input, stdout)
}

test "an undo that's saved but not confirmed lists nothing, even after a restart" {
  input = """
    relatives ann bo
    ann: add ada Ada
    ann: add tom Tom
    settle
    ann: link ada tom
    bo: link ann/tom ann/ada
    settle
    ann: crash saving 100
    ann: unlink ada tom
    ann: restart
    ann: set tom born 1901
    """
  with_tool(() => {
    expect run_command("run", input: input).stdout.ends_with(
      "ann crashed while saving, so the edit isn't confirmed.\nann#5 set ann/tom born 1901\n"
    )
  })
}

test "details that were set apart are disputed until someone who has them all sets one" {
  input = """
    relatives ann bo cy
    ann: add tom Tom
    ann: set tom born 1899
    ann: set tom born 1900
    settle
    ann: set tom born 1901
    bo: set ann/tom born 1902
    cy: set ann/tom born 1901
    ann: set tom home York
    bo: set ann/tom home York
    settle
    bo: show
    bo: disputes
    bo: log
    bo: set ann/tom born 1903
    bo: show
    """
  stdout = """
    ann#1 add ann/tom Tom
    ann#2 set ann/tom born 1899
    ann#3 set ann/tom born 1900
    Settled after 1 tick: ann, bo, cy.
    ann#4 set ann/tom born 1901
    bo#1 set ann/tom born 1902
    cy#1 set ann/tom born 1901
    ann#5 set ann/tom home York
    bo#2 set ann/tom home York
    Settled after 1 tick: ann, bo, cy.
    bo's tree, from 8 edits:
      Tom (ann/tom)
        born: 1901
        home: York
        Disputed born: 1901 or 1902
    bo's disputes:
      born of Tom (ann/tom)
        ann#4 set ann/tom born 1901
        bo#1 set ann/tom born 1902
        cy#1 set ann/tom born 1901
    bo's log:
      ann#1 add ann/tom Tom
      ann#2 set ann/tom born 1899 [born replaced by cy#1]
      ann#3 set ann/tom born 1900 [born replaced by cy#1]
      ann#4 set ann/tom born 1901
      bo#1 set ann/tom born 1902 [born disputed by cy#1]
      cy#1 set ann/tom born 1901
      ann#5 set ann/tom home York
      bo#2 set ann/tom home York
    bo#3 set ann/tom born 1903
    bo's tree, from 9 edits:
      Tom (ann/tom)
        born: 1903
        home: York

    """
  expect_output(input, stdout)
}

test "a set settles a dispute, and stays with the entry that it named" {
  input = """
    relatives ann
    ann: add a Tom
    ann: add b Tom
    ann: set a born 1901
    ann: set b born 1902
    ann: merge a b
    ann: disputes
    ann: set b born 1903
    ann: set a born 1904
    ann: show
    ann: separate a b
    ann: show
    """
  stdout = """
    ann#1 add ann/a Tom
    ann#2 add ann/b Tom
    ann#3 set ann/a born 1901
    ann#4 set ann/b born 1902
    ann#5 merge ann/a ann/b
    ann's disputes:
      born of Tom (ann/a = ann/b)
        ann#3 set ann/a born 1901
        ann#4 set ann/b born 1902
    ann#6 set ann/b born 1903
    ann#7 set ann/a born 1904
    ann's tree, from 7 edits:
      Tom (ann/a = ann/b)
        born: 1904
    ann#8 separate ann/a ann/b, withdrawing ann#5
    ann's tree, from 8 edits:
      Tom (ann/a)
        born: 1904
      Tom (ann/b)
        born: 1903

    """
  expect_output(input, stdout)
}

test "a choice stays with the entry that gave its value, through a separation and a new merge" {
  input = """
    relatives ann bo
    ann: add ada "Ada Louise Reed"
    ann: set ada born "3 May 1901"
    bo: add granny Granny
    bo: set granny born "about 1900"
    bo: set granny home Leeds
    bo: add may May
    bo: link granny may
    settle
    ann: merge ada bo/granny
    ann: show
    ann: disputes
    ann: choose ada born "about 1900"
    ann: choose bo/granny name "Ada Louise Reed"
    settle
    bo: show
    bo: separate granny ann/ada
    bo: show
    bo: merge granny ann/ada
    bo: disputes
    """
  stdout = """
    ann#1 add ann/ada 'Ada Louise Reed'
    ann#2 set ann/ada born '3 May 1901'
    bo#1 add bo/granny Granny
    bo#2 set bo/granny born 'about 1900'
    bo#3 set bo/granny home Leeds
    bo#4 add bo/may May
    bo#5 link bo/granny bo/may
    Settled after 1 tick: ann, bo.
    ann#3 merge ann/ada bo/granny
    ann's tree, from 8 edits:
      Granny (ann/ada = bo/granny)
        born: about 1900
        home: Leeds
        Disputed name: 'Ada Louise Reed' or Granny
        Disputed born: '3 May 1901' or 'about 1900'
        child: May (bo/may)
      May (bo/may)
        parent: Granny (ann/ada = bo/granny)
    ann's disputes:
      name of Granny (ann/ada = bo/granny)
        ann#1 add ann/ada 'Ada Louise Reed'
        bo#1 add bo/granny Granny
      born of Granny (ann/ada = bo/granny)
        ann#2 set ann/ada born '3 May 1901'
        bo#2 set bo/granny born 'about 1900'
    ann#4 choose bo/granny born 'about 1900'
    ann#5 choose ann/ada name 'Ada Louise Reed'
    Settled after 1 tick: ann, bo.
    bo's tree, from 10 edits:
      Ada Louise Reed (ann/ada = bo/granny)
        born: about 1900
        home: Leeds
        child: May (bo/may)
      May (bo/may)
        parent: Ada Louise Reed (ann/ada = bo/granny)
    bo#6 separate bo/granny ann/ada, withdrawing ann#3
    bo's tree, from 11 edits:
      Ada Louise Reed (ann/ada)
        born: 3 May 1901
      Granny (bo/granny)
        born: about 1900
        home: Leeds
        child: May (bo/may)
      May (bo/may)
        parent: Granny (bo/granny)
    bo#7 merge bo/granny ann/ada
    bo's disputes:
      None.

    """
  expect_output(input, stdout)
}

test "an erasure can be disputed, and chosen" {
  input = """
    relatives ann bo
    ann: add tom Tom
    ann: set tom died 1950
    ann: set tom home York
    settle
    ann: set tom died 1951
    bo: set ann/tom died ""
    bo: set ann/tom home ""
    settle
    ann: show
    ann: disputes tom
    ann: choose tom died ""
    ann: show
    """
  stdout = """
    ann#1 add ann/tom Tom
    ann#2 set ann/tom died 1950
    ann#3 set ann/tom home York
    Settled after 1 tick: ann, bo.
    ann#4 set ann/tom died 1951
    bo#1 set ann/tom died ''
    bo#2 set ann/tom home ''
    Settled after 1 tick: ann, bo.
    ann's tree, from 6 edits:
      Tom (ann/tom)
        Disputed died: 1951 or ''
    ann's disputes:
      died of Tom (ann/tom)
        ann#4 set ann/tom died 1951
        bo#1 set ann/tom died ''
    ann#5 choose ann/tom died ''
    ann's tree, from 7 edits:
      Tom (ann/tom)

    """
  expect_output(input, stdout)
}

test "a choice is refused for the first reason that applies, or takes the latest entry" {
  input = """
    relatives ann
    ann: add a Tom
    ann: add b Tom
    ann: add c Thomas
    ann: add may May
    ann: merge a b
    ann: disputes
    ann: merge b c
    ann: disputes b
    ann: disputes may
    ann: disputes zed
    ann: choose zed name Tom
    ann: choose may name May
    ann: choose c born 1901
    ann: choose c name tom
    ann: choose c name Tom
    ann: choose c name Thomas
    ann: crash
    ann: disputes
    ann: choose a name Tom
    """
  stdout = """
    ann#1 add ann/a Tom
    ann#2 add ann/b Tom
    ann#3 add ann/c Thomas
    ann#4 add ann/may May
    ann#5 merge ann/a ann/b
    ann's disputes:
      None.
    ann#6 merge ann/b ann/c
    ann's disputes:
      name of Thomas (ann/a = ann/b = ann/c)
        ann#1 add ann/a Tom
        ann#2 add ann/b Tom
        ann#3 add ann/c Thomas
    ann's disputes:
      None.
    ann's copy refuses:
      This copy has no entry ann/zed.
    ann's copy refuses:
      This copy has no entry ann/zed.
    ann's copy refuses:
      ann/may has no dispute over name.
    ann's copy refuses:
      ann/c has no dispute over born.
    ann's copy refuses:
      That isn't one of the disputed values.
    ann#7 choose ann/b name Tom
    ann's copy refuses:
      ann/c has no dispute over name.
    ann's copy is down.
    ann's copy is down.

    """
  expect_output(input, stdout)
}

test "two relatives who choose differently while apart have a new dispute" {
  input = """
    relatives ann bo cy
    ann: add tom Tom
    settle
    ann: set tom born 1901
    bo: set ann/tom born 1902
    settle
    ann: choose tom born 1902
    bo: choose ann/tom born 1901
    settle
    cy: crash
    cy: restart
    cy: disputes
    ann: choose tom born 1902
    cy: choose ann/tom born 1902
    settle
    bo: show
    """
  stdout = """
    ann#1 add ann/tom Tom
    Settled after 1 tick: ann, bo, cy.
    ann#2 set ann/tom born 1901
    bo#1 set ann/tom born 1902
    Settled after 1 tick: ann, bo, cy.
    ann#3 choose ann/tom born 1902
    bo#2 choose ann/tom born 1901
    Settled after 1 tick: ann, bo, cy.
    cy's disputes:
      born of Tom (ann/tom)
        ann#3 choose ann/tom born 1902
        bo#2 choose ann/tom born 1901
    ann#4 choose ann/tom born 1902
    cy#1 choose ann/tom born 1902
    Settled after 1 tick: ann, bo, cy.
    bo's tree, from 7 edits:
      Tom (ann/tom)
        born: 1902

    """
  expect_output(input, stdout)
}

test "a separation brings back a dispute that another entry's value had settled" {
  input = """
    relatives ann bo
    ann: add a Tom
    ann: add b Tom
    ann: set b born 1900
    settle
    ann: set a born 1901
    bo: set ann/a born 1902
    settle
    ann: merge a b
    ann: show
    ann: choose a born 1900
    ann: show
    ann: separate a b
    ann: show
    """
  stdout = """
    ann#1 add ann/a Tom
    ann#2 add ann/b Tom
    ann#3 set ann/b born 1900
    Settled after 1 tick: ann, bo.
    ann#4 set ann/a born 1901
    bo#1 set ann/a born 1902
    Settled after 1 tick: ann, bo.
    ann#5 merge ann/a ann/b
    ann's tree, from 6 edits:
      Tom (ann/a = ann/b)
        born: 1902
        Disputed born: 1900 or 1901 or 1902
    ann#6 choose ann/b born 1900
    ann's tree, from 7 edits:
      Tom (ann/a = ann/b)
        born: 1900
    ann#7 separate ann/a ann/b, withdrawing ann#5
    ann's tree, from 8 edits:
      Tom (ann/a)
        born: 1902
        Disputed born: 1901 or 1902
      Tom (ann/b)
        born: 1900

    """
  expect_output(input, stdout)
}

test "a choice doesn't replace a value that its author hadn't seen" {
  input = """
    relatives ann bo
    ann: add a Tom
    ann: add b Tom
    ann: set a born 1901
    ann: set b born 1902
    settle
    ann: merge a b
    ann: choose b born 1901
    bo: set ann/b born 1903
    settle
    bo: disputes
    bo: choose ann/a born 1902
    bo: log
    """
  stdout = """
    ann#1 add ann/a Tom
    ann#2 add ann/b Tom
    ann#3 set ann/a born 1901
    ann#4 set ann/b born 1902
    Settled after 1 tick: ann, bo.
    ann#5 merge ann/a ann/b
    ann#6 choose ann/a born 1901
    bo#1 set ann/b born 1903
    Settled after 1 tick: ann, bo.
    bo's disputes:
      born of Tom (ann/a = ann/b)
        bo#1 set ann/b born 1903
        ann#6 choose ann/a born 1901
    bo's copy refuses:
      That isn't one of the disputed values.
    bo's log:
      ann#1 add ann/a Tom
      ann#2 add ann/b Tom
      ann#3 set ann/a born 1901 [born replaced by ann#6]
      ann#4 set ann/b born 1902 [born replaced by ann#6]
      ann#5 merge ann/a ann/b
      bo#1 set ann/b born 1903 [born disputed by ann#6]
      ann#6 choose ann/a born 1901

    """
  expect_output(input, stdout)
}

test "any request that names a removed entry is refused, and its tag stays taken" {
  input = """
    relatives ann bo
    ann: add tom Tom
    ann: add may May
    ann: remove zed
    ann: remove tom
    ann: remove tom
    ann: add tom Thomas
    ann: set tom parent May
    ann: choose tom name Tom
    ann: disputes tom
    ann: link may tom
    ann: unlink tom may
    ann: merge tom tom
    ann: separate may tom
    ann: link zed tom
    ann: link tom zed
    ann: set may born 1930
    settle
    bo: add tom Tommy
    bo: show
    """
  stdout = """
    ann#1 add ann/tom Tom
    ann#2 add ann/may May
    ann's copy refuses:
      This copy has no entry ann/zed.
    ann#3 remove ann/tom
    ann's copy refuses:
      ann/tom was removed.
    ann's copy refuses:
      ann/tom was removed.
    ann's copy refuses:
      ann/tom was removed.
    ann's copy refuses:
      ann/tom was removed.
    ann's copy refuses:
      ann/tom was removed.
    ann's copy refuses:
      ann/tom was removed.
    ann's copy refuses:
      ann/tom was removed.
    ann's copy refuses:
      ann/tom was removed.
    ann's copy refuses:
      ann/tom was removed.
    ann's copy refuses:
      This copy has no entry ann/zed.
    ann's copy refuses:
      ann/tom was removed.
    ann#4 set ann/may born 1930
    Settled after 1 tick: ann, bo.
    bo#1 add bo/tom Tommy
    bo's tree, from 5 edits:
      May (ann/may)
        born: 1930
      Tommy (bo/tom)

    """
  expect_output(input, stdout)
}

test "a removal is lost with a save that's cut off, and survives a crash once confirmed" {
  input = """
    relatives ann
    ann: add ada Ada
    ann: add tom Tom
    ann: crash saving 40
    ann: remove tom
    ann: remove tom
    ann: restart
    ann: show
    ann: remove tom
    ann: crash
    ann: restart
    ann: set tom born 1901
    ann: set ada born 1900
    ann: show
    """
  stdout = """
    ann#1 add ann/ada Ada
    ann#2 add ann/tom Tom
    ann crashed while saving, so the edit isn't confirmed.
    ann's copy is down.
    ann's tree, from 2 edits:
      Ada (ann/ada)
      Tom (ann/tom)
    ann#3 remove ann/tom
    ann's copy refuses:
      ann/tom was removed.
    ann#4 set ann/ada born 1900
    ann's tree, from 4 edits:
      Ada (ann/ada)
        born: 1900

    """
  expect_output(input, stdout)
}

test "a removed entry leaves every copy's tree, and stays in the log" {
  input = """
    relatives ann bo
    ann: add ada "Ada Reed"
    ann: add tom "Tom Reed"
    ann: set tom born 1901
    ann: remove tom
    ann: show
    settle
    bo: show
    bo: log
    """
  stdout = """
    ann#1 add ann/ada 'Ada Reed'
    ann#2 add ann/tom 'Tom Reed'
    ann#3 set ann/tom born 1901
    ann#4 remove ann/tom
    ann's tree, from 4 edits:
      Ada Reed (ann/ada)
    Settled after 1 tick: ann, bo.
    bo's tree, from 4 edits:
      Ada Reed (ann/ada)
    bo's log:
      ann#1 add ann/ada 'Ada Reed'
      ann#2 add ann/tom 'Tom Reed' [removed by ann#4]
      ann#3 set ann/tom born 1901 [removed by ann#4]
      ann#4 remove ann/tom

    """
  expect_output(input, stdout)
}

test "a removal takes the entry's disputes with it" {
  input = """
    relatives ann bo
    ann: add tom Tom
    ann: add may May
    settle
    ann: set tom born 1901
    bo: set ann/tom born 1902
    ann: set tom home Leeds
    bo: set ann/tom home York
    ann: set may born 1930
    bo: set ann/may born 1931
    settle
    bo: choose ann/tom home Leeds
    bo: remove ann/tom
    settle
    ann: disputes
    ann: show
    ann: log
    """
  stdout = """
    ann#1 add ann/tom Tom
    ann#2 add ann/may May
    Settled after 1 tick: ann, bo.
    ann#3 set ann/tom born 1901
    bo#1 set ann/tom born 1902
    ann#4 set ann/tom home Leeds
    bo#2 set ann/tom home York
    ann#5 set ann/may born 1930
    bo#3 set ann/may born 1931
    Settled after 1 tick: ann, bo.
    bo#4 choose ann/tom home Leeds
    bo#5 remove ann/tom
    Settled after 1 tick: ann, bo.
    ann's disputes:
      born of May (ann/may)
        ann#5 set ann/may born 1930
        bo#3 set ann/may born 1931
    ann's tree, from 10 edits:
      May (ann/may)
        born: 1931
        Disputed born: 1930 or 1931
    ann's log:
      ann#1 add ann/tom Tom [removed by bo#5]
      ann#2 add ann/may May
      ann#3 set ann/tom born 1901 [removed by bo#5]
      bo#1 set ann/tom born 1902 [removed by bo#5]
      ann#4 set ann/tom home Leeds [removed by bo#5]
      bo#2 set ann/tom home York [removed by bo#5]
      ann#5 set ann/may born 1930 [born disputed by bo#3]
      bo#3 set ann/may born 1931
      bo#4 choose ann/tom home Leeds [removed by bo#5]
      bo#5 remove ann/tom

    """
  expect_output(input, stdout)
}

test "an entry has to be unlinked and separated before it's removed" {
  input = """
    relatives ann
    ann: add tom Tom
    ann: add thomas Thomas
    ann: add may May
    ann: link tom may
    ann: remove tom
    ann: remove may
    ann: merge tom thomas
    ann: unlink tom may
    ann: remove tom
    ann: remove thomas
    ann: set tom born 1901
    ann: set thomas born 1902
    ann: separate tom thomas
    ann: remove thomas
    ann: remove may
    ann: show
    ann: log
    """
  stdout = """
    ann#1 add ann/tom Tom
    ann#2 add ann/thomas Thomas
    ann#3 add ann/may May
    ann#4 link ann/tom ann/may
    ann's copy refuses:
      ann/tom still has a link or a merge.
    ann's copy refuses:
      ann/may still has a link or a merge.
    ann#5 merge ann/tom ann/thomas
    ann#6 unlink ann/tom ann/may, withdrawing ann#4
    ann's copy refuses:
      ann/tom still has a link or a merge.
    ann's copy refuses:
      ann/thomas still has a link or a merge.
    ann#7 set ann/tom born 1901
    ann#8 set ann/thomas born 1902
    ann#9 separate ann/tom ann/thomas, withdrawing ann#5
    ann#10 remove ann/thomas
    ann#11 remove ann/may
    ann's tree, from 11 edits:
      Tom (ann/tom)
        born: 1901
    ann's log:
      ann#1 add ann/tom Tom
      ann#2 add ann/thomas Thomas [removed by ann#10]
      ann#3 add ann/may May [removed by ann#11]
      ann#4 link ann/tom ann/may [withdrawn by ann#6]
      ann#5 merge ann/tom ann/thomas [withdrawn by ann#9]
      ann#6 unlink ann/tom ann/may, withdrawing ann#4
      ann#7 set ann/tom born 1901
      ann#8 set ann/thomas born 1902 [removed by ann#10]
      ann#9 separate ann/tom ann/thomas, withdrawing ann#5
      ann#10 remove ann/thomas
      ann#11 remove ann/may

    """
  expect_output(input, stdout)
}

test "the log names the later of two removals" {
  input = """
    relatives ann bo cy
    ann: add ada Ada
    ann: add tom Tom
    settle
    bo: remove ann/tom
    ann: remove tom
    settle
    cy: show
    cy: log
    """
  stdout = """
    ann#1 add ann/ada Ada
    ann#2 add ann/tom Tom
    Settled after 1 tick: ann, bo, cy.
    bo#1 remove ann/tom
    ann#3 remove ann/tom
    Settled after 1 tick: ann, bo, cy.
    cy's tree, from 4 edits:
      Ada (ann/ada)
    cy's log:
      ann#1 add ann/ada Ada
      ann#2 add ann/tom Tom [removed by bo#1]
      ann#3 remove ann/tom
      bo#1 remove ann/tom

    """
  expect_output(input, stdout)
}

test "show and log say what holds a removal back" {
  input = """
    relatives ann bo
    ann: add tom Tom
    ann: add may May
    settle
    ann: remove tom
    bo: set ann/tom born 1901
    bo: link ann/tom ann/may
    settle
    ann: show
    ann: log
    ann: remove tom
    ann: unlink tom may
    ann: log
    ann: remove tom
    ann: show
    """
  stdout = """
    ann#1 add ann/tom Tom
    ann#2 add ann/may May
    Settled after 1 tick: ann, bo.
    ann#3 remove ann/tom
    bo#1 set ann/tom born 1901
    bo#2 link ann/tom ann/may
    Settled after 1 tick: ann, bo.
    ann's tree, from 5 edits:
      Tom (ann/tom)
        born: 1901
        child: May (ann/may)
      May (ann/may)
        parent: Tom (ann/tom)
      Held back: ann#3 remove ann/tom
        It would take away bo#2 link ann/tom ann/may
    ann's log:
      ann#1 add ann/tom Tom
      ann#2 add ann/may May
      ann#3 remove ann/tom [held back by bo#2]
      bo#1 set ann/tom born 1901
      bo#2 link ann/tom ann/may
    ann's copy refuses:
      ann/tom still has a link or a merge.
    ann#4 unlink ann/tom ann/may, withdrawing bo#2
      Now canceled: ann#3 remove ann/tom
    ann's log:
      ann#1 add ann/tom Tom
      ann#2 add ann/may May
      ann#3 remove ann/tom [canceled by ann#4]
      bo#1 set ann/tom born 1901
      bo#2 link ann/tom ann/may [withdrawn by ann#4]
      ann#4 unlink ann/tom ann/may, withdrawing bo#2
    ann#5 remove ann/tom
    ann's tree, from 7 edits:
      May (ann/may)

    """
  expect_output(input, stdout)
}

test "a separation gives back an entry whose removal the merge held back" {
  input = """
    relatives ann bo
    ann: add tom Tom
    bo: add tom Tom
    ann: set tom born 1901
    settle
    ann: remove tom
    bo: merge tom ann/tom
    settle
    bo: separate tom ann/tom
    settle
    ann: restart
    ann: show
    ann: remove tom
    ann: log
    """
  stdout = """
    ann#1 add ann/tom Tom
    bo#1 add bo/tom Tom
    ann#2 set ann/tom born 1901
    Settled after 1 tick: ann, bo.
    ann#3 remove ann/tom
    bo#2 merge bo/tom ann/tom
    Settled after 1 tick: ann, bo.
    bo#3 separate bo/tom ann/tom, withdrawing bo#2
      Now canceled: ann#3 remove ann/tom
    Settled after 1 tick: ann, bo.
    ann's tree, from 6 edits:
      Tom (ann/tom)
        born: 1901
      Tom (bo/tom)
    ann#4 remove ann/tom
    ann's log:
      ann#1 add ann/tom Tom [removed by ann#4]
      bo#1 add bo/tom Tom
      ann#2 set ann/tom born 1901 [removed by ann#4]
      ann#3 remove ann/tom [canceled by bo#3]
      bo#2 merge bo/tom ann/tom [withdrawn by bo#3]
      bo#3 separate bo/tom ann/tom, withdrawing bo#2
      ann#4 remove ann/tom

    """
  expect_output(input, stdout)
}

test "correcting a link keeps an entry whose removal the link held back" {
  input = """
    relatives ann bo
    ann: add tom Tom
    ann: set tom born 1901
    ann: add may May
    ann: add mary Mary
    settle
    ann: remove tom
    bo: link ann/tom ann/may
    settle
    bo: unlink ann/tom ann/may
    bo: crash
    bo: restart
    bo: link ann/tom ann/mary
    settle
    ann: show
    ann: log
    """
  stdout = """
    ann#1 add ann/tom Tom
    ann#2 set ann/tom born 1901
    ann#3 add ann/may May
    ann#4 add ann/mary Mary
    Settled after 1 tick: ann, bo.
    ann#5 remove ann/tom
    bo#1 link ann/tom ann/may
    Settled after 1 tick: ann, bo.
    bo#2 unlink ann/tom ann/may, withdrawing bo#1
      Now canceled: ann#5 remove ann/tom
    bo#3 link ann/tom ann/mary
    Settled after 1 tick: ann, bo.
    ann's tree, from 8 edits:
      Tom (ann/tom)
        born: 1901
        child: Mary (ann/mary)
      May (ann/may)
      Mary (ann/mary)
        parent: Tom (ann/tom)
    ann's log:
      ann#1 add ann/tom Tom
      ann#2 set ann/tom born 1901
      ann#3 add ann/may May
      ann#4 add ann/mary Mary
      ann#5 remove ann/tom [canceled by bo#2]
      bo#1 link ann/tom ann/may [withdrawn by bo#2]
      bo#2 unlink ann/tom ann/may, withdrawing bo#1
      bo#3 link ann/tom ann/mary

    """
  expect_output(input, stdout)
}

test "an unlink cancels the removals of both entries, even if another link would hold them back" {
  input = """
    relatives ann bo
    ann: add tom Tom
    ann: add may May
    ann: add sue Sue
    settle
    ann: remove may
    ann: remove sue
    ann: remove tom
    bo: link ann/tom ann/may
    bo: link ann/tom ann/sue
    settle
    ann: unlink tom may
    ann: show
    ann: unlink tom sue
    ann: remove tom
    settle
    bo: show
    bo: log
    """
  stdout = """
    ann#1 add ann/tom Tom
    ann#2 add ann/may May
    ann#3 add ann/sue Sue
    Settled after 1 tick: ann, bo.
    ann#4 remove ann/may
    ann#5 remove ann/sue
    ann#6 remove ann/tom
    bo#1 link ann/tom ann/may
    bo#2 link ann/tom ann/sue
    Settled after 1 tick: ann, bo.
    ann#7 unlink ann/tom ann/may, withdrawing bo#1
      Now canceled: ann#4 remove ann/may
      Now canceled: ann#6 remove ann/tom
    ann's tree, from 9 edits:
      Tom (ann/tom)
        child: Sue (ann/sue)
      May (ann/may)
      Sue (ann/sue)
        parent: Tom (ann/tom)
      Held back: ann#5 remove ann/sue
        It would take away bo#2 link ann/tom ann/sue
    ann#8 unlink ann/tom ann/sue, withdrawing bo#2
      Now canceled: ann#5 remove ann/sue
    ann#9 remove ann/tom
    Settled after 1 tick: ann, bo.
    bo's tree, from 11 edits:
      May (ann/may)
      Sue (ann/sue)
    bo's log:
      ann#1 add ann/tom Tom [removed by ann#9]
      ann#2 add ann/may May
      ann#3 add ann/sue Sue
      ann#4 remove ann/may [canceled by ann#7]
      bo#1 link ann/tom ann/may [withdrawn by ann#7]
      ann#5 remove ann/sue [canceled by ann#8]
      bo#2 link ann/tom ann/sue [withdrawn by ann#8]
      ann#6 remove ann/tom [canceled by ann#7]
      ann#7 unlink ann/tom ann/may, withdrawing bo#1
      ann#8 unlink ann/tom ann/sue, withdrawing bo#2
      ann#9 remove ann/tom

    """
  expect_output(input, stdout)
}

test "an unlink cancels removals of the entries that its links name, and a separation says so too" {
  input = """
    relatives ann bo
    ann: add tom Tom
    ann: add thomas Tom
    ann: add may May
    settle
    ann: remove tom
    ann: remove thomas
    bo: link ann/thomas ann/may
    bo: merge ann/tom ann/thomas
    settle
    bo: unlink ann/tom ann/may
    bo: show
    bo: separate ann/tom ann/thomas
    bo: show
    """
  stdout = """
    ann#1 add ann/tom Tom
    ann#2 add ann/thomas Tom
    ann#3 add ann/may May
    Settled after 1 tick: ann, bo.
    ann#4 remove ann/tom
    ann#5 remove ann/thomas
    bo#1 link ann/thomas ann/may
    bo#2 merge ann/tom ann/thomas
    Settled after 1 tick: ann, bo.
    bo#3 unlink ann/tom ann/may, withdrawing bo#1
      Now canceled: ann#5 remove ann/thomas
    bo's tree, from 8 edits:
      Tom (ann/tom = ann/thomas)
      May (ann/may)
      Held back: ann#4 remove ann/tom
        It would take away bo#2 merge ann/tom ann/thomas
    bo#4 separate ann/tom ann/thomas, withdrawing bo#2
      Now canceled: ann#4 remove ann/tom
    bo's tree, from 9 edits:
      Tom (ann/tom)
      Tom (ann/thomas)
      May (ann/may)

    """
  expect_output(input, stdout)
}

test "an unlink doesn't cancel a removal that its author hadn't seen" {
  input = """
    relatives ann bo
    ann: add tom Tom
    ann: add may May
    settle
    ann: remove tom
    bo: link ann/tom ann/may
    bo: unlink ann/tom ann/may
    settle
    bo: show
    bo: log
    """
  stdout = """
    ann#1 add ann/tom Tom
    ann#2 add ann/may May
    Settled after 1 tick: ann, bo.
    ann#3 remove ann/tom
    bo#1 link ann/tom ann/may
    bo#2 unlink ann/tom ann/may, withdrawing bo#1
    Settled after 1 tick: ann, bo.
    bo's tree, from 5 edits:
      May (ann/may)
    bo's log:
      ann#1 add ann/tom Tom [removed by ann#3]
      ann#2 add ann/may May
      ann#3 remove ann/tom
      bo#1 link ann/tom ann/may [withdrawn by bo#2]
      bo#2 unlink ann/tom ann/may, withdrawing bo#1

    """
  expect_output(input, stdout)
}

test "a confirmation lists what it cancels after what it brings back" {
  input = """
    relatives ann bo
    ann: add tom Tom
    ann: add may May
    ann: add sue Sue
    settle
    ann: link may sue
    ann: remove tom
    bo: link ann/tom ann/may
    bo: link ann/sue ann/tom
    settle
    bo: unlink ann/tom ann/may
    bo: show
    """
  stdout = """
    ann#1 add ann/tom Tom
    ann#2 add ann/may May
    ann#3 add ann/sue Sue
    Settled after 1 tick: ann, bo.
    ann#4 link ann/may ann/sue
    ann#5 remove ann/tom
    bo#1 link ann/tom ann/may
    bo#2 link ann/sue ann/tom
    Settled after 1 tick: ann, bo.
    bo#3 unlink ann/tom ann/may, withdrawing bo#1
      Now in effect: bo#2 link ann/sue ann/tom
      Now canceled: ann#5 remove ann/tom
    bo's tree, from 8 edits:
      Tom (ann/tom)
        parent: Sue (ann/sue)
      May (ann/may)
        child: Sue (ann/sue)
      Sue (ann/sue)
        parent: May (ann/may)
        child: Tom (ann/tom)

    """
  expect_output(input, stdout)
}

test "a set calls off a held-back removal, and a link or a refused set doesn't" {
  input = """
    relatives ann bo
    ann: add tom Tom
    ann: add may May
    settle
    ann: remove tom
    bo: set ann/tom born 1901
    settle
    ann: set tom parent May
    ann: link tom may
    ann: show
    ann: set tom name Tom
    ann: set tom home York
    settle
    bo: show
    bo: log
    """
  stdout = """
    ann#1 add ann/tom Tom
    ann#2 add ann/may May
    Settled after 1 tick: ann, bo.
    ann#3 remove ann/tom
    bo#1 set ann/tom born 1901
    Settled after 1 tick: ann, bo.
    ann's copy refuses:
      A detail can't be called parent. Use link.
    ann#4 link ann/tom ann/may
    ann's tree, from 5 edits:
      Tom (ann/tom)
        born: 1901
        child: May (ann/may)
      May (ann/may)
        parent: Tom (ann/tom)
      Held back: ann#3 remove ann/tom
        It would take away ann#4 link ann/tom ann/may
    ann#5 set ann/tom name Tom
      Now canceled: ann#3 remove ann/tom
    ann#6 set ann/tom home York
    Settled after 1 tick: ann, bo.
    bo's tree, from 7 edits:
      Tom (ann/tom)
        born: 1901
        home: York
        child: May (ann/may)
      May (ann/may)
        parent: Tom (ann/tom)
    bo's log:
      ann#1 add ann/tom Tom [name replaced by ann#5]
      ann#2 add ann/may May
      ann#3 remove ann/tom [canceled by ann#5]
      bo#1 set ann/tom born 1901
      ann#4 link ann/tom ann/may
      ann#5 set ann/tom name Tom
      ann#6 set ann/tom home York

    """
  expect_output(input, stdout)
}

test "a choice cancels just the removals of the entry that it's printed with" {
  input = """
    relatives ann bo
    ann: add ada Ada
    ann: add granny Granny
    settle
    ann: remove ada
    ann: remove granny
    bo: merge ann/ada ann/granny
    settle
    bo: choose ann/granny name Ada
    settle
    ann: show
    ann: log
    """
  stdout = """
    ann#1 add ann/ada Ada
    ann#2 add ann/granny Granny
    Settled after 1 tick: ann, bo.
    ann#3 remove ann/ada
    ann#4 remove ann/granny
    bo#1 merge ann/ada ann/granny
    Settled after 1 tick: ann, bo.
    bo#2 choose ann/ada name Ada
      Now canceled: ann#3 remove ann/ada
    Settled after 1 tick: ann, bo.
    ann's tree, from 6 edits:
      Ada (ann/ada = ann/granny)
      Held back: ann#4 remove ann/granny
        It would take away bo#1 merge ann/ada ann/granny
    ann's log:
      ann#1 add ann/ada Ada [name replaced by bo#2]
      ann#2 add ann/granny Granny [name replaced by bo#2]
      ann#3 remove ann/ada [canceled by bo#2]
      bo#1 merge ann/ada ann/granny
      ann#4 remove ann/granny [held back by bo#1]
      bo#2 choose ann/ada name Ada

    """
  expect_output(input, stdout)
}

test "the log names the latest edit that really replaced a value" {
  input = """
    relatives ann bo
    ann: add tom Tom
    settle
    ann: set tom born 1901
    ann: set tom born 1903
    bo: set ann/tom born 1900
    bo: set ann/tom born 1902
    ann: set tom home York
    bo: set ann/tom home York
    settle
    ann: log
    ann: choose tom born 1903
    ann: log
    """
  stdout = """
    ann#1 add ann/tom Tom
    Settled after 1 tick: ann, bo.
    ann#2 set ann/tom born 1901
    ann#3 set ann/tom born 1903
    bo#1 set ann/tom born 1900
    bo#2 set ann/tom born 1902
    ann#4 set ann/tom home York
    bo#3 set ann/tom home York
    Settled after 1 tick: ann, bo.
    ann's log:
      ann#1 add ann/tom Tom
      ann#2 set ann/tom born 1901 [born replaced by ann#3]
      bo#1 set ann/tom born 1900 [born replaced by bo#2]
      ann#3 set ann/tom born 1903 [born disputed by bo#2]
      bo#2 set ann/tom born 1902
      ann#4 set ann/tom home York
      bo#3 set ann/tom home York
    ann#5 choose ann/tom born 1903
    ann's log:
      ann#1 add ann/tom Tom
      ann#2 set ann/tom born 1901 [born replaced by ann#5]
      bo#1 set ann/tom born 1900 [born replaced by ann#5]
      ann#3 set ann/tom born 1903 [born replaced by ann#5]
      bo#2 set ann/tom born 1902 [born replaced by ann#5]
      ann#4 set ann/tom home York
      bo#3 set ann/tom home York
      ann#5 choose ann/tom born 1903

    """
  expect_output(input, stdout)
}

test "the log doesn't say that a canceled removal removed an entry" {
  input = """
    relatives ann bo cy
    ann: add tom Tom
    ann: add may May
    settle
    ann: offline
    ann: remove tom
    bo: link ann/tom ann/may
    cy: remove ann/tom
    settle
    bo: unlink ann/tom ann/may
    ann: online
    settle
    ann: log
    """
  stdout = """
    ann#1 add ann/tom Tom
    ann#2 add ann/may May
    Settled after 1 tick: ann, bo, cy.
    ann#3 remove ann/tom
    bo#1 link ann/tom ann/may
    cy#1 remove ann/tom
    Settled after 1 tick: bo, cy.
    bo#2 unlink ann/tom ann/may, withdrawing bo#1
      Now canceled: cy#1 remove ann/tom
    Settled after 3 ticks: ann, bo, cy.
    ann's log:
      ann#1 add ann/tom Tom [removed by ann#3]
      ann#2 add ann/may May
      ann#3 remove ann/tom
      bo#1 link ann/tom ann/may [withdrawn by bo#2]
      cy#1 remove ann/tom [canceled by bo#2]
      bo#2 unlink ann/tom ann/may, withdrawing bo#1

    """
  expect_output(input, stdout)
}
