// Which link or merge is set aside when several close a loop together, and the reason that's given.
import server/scenarios { CommandResult, run_command }
import ../main { expect_output, with_tool }

with scenarios

test "the later of two merges that close a loop is set aside, and show and log say why" {
  input = """
    # Two merges, each harmless alone, close a loop together.
    relatives ann bo
    ann: add john John
    ann: add will Will
    ann: link john will
    bo: add bill Will
    bo: add jack John
    bo: link bill jack
    settle
    ann: merge will bo/bill
    bo: merge jack ann/john
    settle
    ann: show
    ann: link bo/jack john
    bo: log
    """
  stdout = """
    ann#1 add ann/john John
    ann#2 add ann/will Will
    ann#3 link ann/john ann/will
    bo#1 add bo/bill Will
    bo#2 add bo/jack John
    bo#3 link bo/bill bo/jack
    Settled after 1 tick: ann, bo.
    ann#4 merge ann/will bo/bill
    bo#4 merge bo/jack ann/john
    Settled after 1 tick: ann, bo.
    ann's tree, from 8 edits:
      John (ann/john)
        child: Will (bo/bill = ann/will)
      Will (bo/bill = ann/will)
        parent: John (ann/john)
        child: John (bo/jack)
      John (bo/jack)
        parent: Will (bo/bill = ann/will)
      Set aside: bo#4 merge bo/jack ann/john
        It would make John (bo/jack) their own ancestor:
          John (bo/jack) is the same person as John (ann/john), by this edit
          John (ann/john) is a parent of Will (ann/will), by ann#3
          Will (ann/will) is the same person as Will (bo/bill), by ann#4
          Will (bo/bill) is a parent of John (bo/jack), by bo#3
    ann's copy refuses:
      It would make John (bo/jack) their own ancestor:
        John (bo/jack) is a parent of John (ann/john), by this edit
        John (ann/john) is a parent of Will (ann/will), by ann#3
        Will (ann/will) is the same person as Will (bo/bill), by ann#4
        Will (bo/bill) is a parent of John (bo/jack), by bo#3
    bo's log:
      ann#1 add ann/john John
      bo#1 add bo/bill Will
      ann#2 add ann/will Will
      bo#2 add bo/jack John
      ann#3 link ann/john ann/will
      bo#3 link bo/bill bo/jack
      ann#4 merge ann/will bo/bill
      bo#4 merge bo/jack ann/john [set aside: it would close a loop with ann#3, ann#4, bo#3]

    """
  with_tool(() => {
    scenarios.write_file("family.txt", input)
    expect run_command("run family.txt") == CommandResult { stdout }
  })
}

test "a link that's made later can rank first, and set an older one aside" {
  input = """
    relatives ann bo
    ann: add tom Tom
    ann: add may May
    settle
    bo: offline
    ann: set tom born 1901
    ann: link tom may
    wait 1000
    bo: link ann/may ann/tom
    bo: online
    settle
    ann: show
    ann: unlink may tom
    """
  stdout = """
    ann#1 add ann/tom Tom
    ann#2 add ann/may May
    Settled after 1 tick: ann, bo.
    ann#3 set ann/tom born 1901
    ann#4 link ann/tom ann/may
    bo#1 link ann/may ann/tom
    Settled after 3 ticks: ann, bo.
    ann's tree, from 5 edits:
      Tom (ann/tom)
        born: 1901
        parent: May (ann/may)
      May (ann/may)
        child: Tom (ann/tom)
      Set aside: ann#4 link ann/tom ann/may
        It would make Tom (ann/tom) their own ancestor:
          Tom (ann/tom) is a parent of May (ann/may), by this edit
          May (ann/may) is a parent of Tom (ann/tom), by bo#1
    ann#5 unlink ann/may ann/tom, withdrawing bo#1
      Now in effect: ann#4 link ann/tom ann/may

    """
  expect_output(input, stdout)
}
