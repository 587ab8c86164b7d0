// What a script prints when copies crash, and messages are lost.
import server/scenarios { run_command }
import ../main { expect_output, with_tool }

with scenarios

test "refusals and crashes are reported, and the script goes on" {
  input = """
    relatives ann bo
    ann: add tom Tom
    ann: add tom Tim
    ann: link tom tom
    ann: merge tom tom
    ann: merge tom bo/tom
    ann: add ada Ada
    ann: unlink tom ada
    ann: separate tom ada
    bo: crash saving 50
    ann: crash saving 99
    ann: add eve Eve
    ann: add eve Eve
    wait 1
    bo: show
    bo: log
    settle
    ann: restart
    bo: restart
    network loss=100
    settle
    bo: offline
    status
    """
  stdout = """
    ann#1 add ann/tom Tom
    ann's copy refuses:
      There is already an entry ann/tom.
    ann's copy refuses:
      It would make Tom (ann/tom) their own ancestor:
        Tom (ann/tom) is a parent of Tom (ann/tom), by this edit
    ann's copy refuses:
      That names ann/tom twice.
    ann's copy refuses:
      This copy has no entry bo/tom.
    ann#2 add ann/ada Ada
    ann's copy refuses:
      ann/tom isn't linked as a parent of ann/ada.
    ann's copy refuses:
      ann/tom and ann/ada aren't merged.
    ann crashed while saving, so the edit isn't confirmed.
    ann's copy is down.
    bo crashed while saving edits from a peer.
    bo's copy is down.
    bo's copy is down.
    Settled after 0 ticks: nobody is reachable.
    Can't settle: every message is lost.
    Tick 1: 2 messages sent, 0 repeated, 1 lost, 1 delivered.
      ann: online, 2 edits
      bo: offline, 0 edits

    """
  expect_output(input, stdout)
}

test "a crash stops a copy until it restarts, which calls off a crash that's planned" {
  input = """
    relatives ann
    ann: crash saving 50
    ann: crash
    ann: add tom Tom
    ann: restart
    ann: add tom Tom
    """
  expect_output(input, "ann's copy is down.\nann#1 add ann/tom Tom\n")
}

test "settle waits for an edit that was sent before every message began to be lost" {
  input = "relatives ann bo\nann: add tom Tom\nnetwork loss=100\nsettle\n"
  expect_output(input, "ann#1 add ann/tom Tom\nSettled after 1 tick: ann, bo.\n")
}

test "status counts a message to a copy that's down as lost" {
  input = "relatives ann bo\nbo: crash\nann: add tom Tom\nwait 5\nstatus\n"
  with_tool(() => {
    expect run_command("run", input: input).stdout.lines()[1]
      == "Tick 5: 6 messages sent, 0 repeated, 5 lost, 0 delivered."
  })
}

test "a copy that crashes on one message loses the rest of that tick's" {
  input = """
    relatives ann bo cy
    bo: crash saving 100
    ann: add ada Ada
    ann: add tom Tom
    ann: link ada tom
    wait 1
    status
    bo: restart
    bo: log
    network loss=100
    settle
    """
  stdout = """
    ann#1 add ann/ada Ada
    ann#2 add ann/tom Tom
    ann#3 link ann/ada ann/tom
    bo crashed while saving edits from a peer.
    Tick 1: 8 messages sent, 0 repeated, 2 lost, 4 delivered.
      ann: online, 3 edits
      bo: online, down
      cy: online, 3 edits
    bo's log:
      ann#1 add ann/ada Ada
    Can't settle: every message is lost.

    """
  expect_output(input, stdout)
}

test "a save that's cut off keeps the edits that were written whole" {
  input = """
    relatives ann bo
    ann: offline
    ann: add ada Ada
    ann: add eve Eve
    ann: add may May
    ann: add tom Tom
    ann: online
    bo: crash saving 60
    settle
    bo: restart
    bo: show
    bo: crash saving 100
    bo: link ann/ada ann/eve
    bo: restart
    bo: set ann/eve born 1930
    settle
    ann: log
    """
  stdout = """
    ann#1 add ann/ada Ada
    ann#2 add ann/eve Eve
    ann#3 add ann/may May
    ann#4 add ann/tom Tom
    bo crashed while saving edits from a peer.
    Settled after 3 ticks: ann.
    bo's tree, from 2 edits:
      Ada (ann/ada)
      Eve (ann/eve)
    bo crashed while saving, so the edit isn't confirmed.
    bo#2 set ann/eve born 1930
    Settled after 2 ticks: ann, bo.
    ann's log:
      ann#1 add ann/ada Ada
      ann#2 add ann/eve Eve
      ann#3 add ann/may May
      bo#1 link ann/ada ann/eve
      ann#4 add ann/tom Tom
      bo#2 set ann/eve born 1930

    """
  expect_output(input, stdout)
}
