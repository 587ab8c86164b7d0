// What a script prints when copies crash, and messages are lost.
import server/scenarios { run_command }
import ../main { expect_output, with_tool }

with scenarios

test "refusals and crashes are reported, and the script goes on" {
  input = """
    relatives ann bo
    ann: add tom Tom
    ann: add tom Tim
    ann: link tom tom
    ann: merge tom tom
    ann: merge tom bo/tom
    ann: add ada Ada
    ann: unlink tom ada
    ann: separate tom ada
    bo: crash saving 50
    ann: crash saving 99
    ann: add eve Eve
    ann: add eve Eve
    wait 1
    bo: show
    bo: log
    settle
    ann: restart
    bo: restart
    network loss=100
    settle
    bo: offline
    status
    """
  stdout = """
    ann#1 add ann/tom Tom
    ann's copy refuses:
      There is already an entry ann/tom.
    ann's copy refuses:
      It would make Tom (ann/tom) their own ancestor:
        Tom (ann/tom) is a parent of Tom (ann/tom), by this edit
    ann's copy refuses:
      That names ann/tom twice.
    ann's copy refuses:
      This copy has no entry bo/tom.
    ann#2 add ann/ada Ada
    ann's copy refuses:
      ann/tom isn't linked as a parent of ann/ada.
    ann's copy refuses:
      ann/tom and ann/ada aren't merged.
    ann crashed while saving, so the edit isn't confirmed.
    ann's copy is down.
    bo crashed while saving edits from a peer.
    bo's copy is down.
    bo's copy is down.
    Settled after 0 ticks: nobody is reachable.
    Can't settle: every message is lost.
    Tick 1: 2 messages sent, 0 repeated, 1 lost, 1 delivered.
      ann: online, 2 edits
      bo: offline, 0 edits

    """
  expect_output(input, stdout)
}

test "a crash stops a copy until it restarts, which calls off a crash that's planned" {
  input = """
    relatives ann
    ann: crash saving 50
    ann: crash
    ann: add tom Tom
    ann: restart
    ann: add tom Tom
    """
  expect_output(input, "ann's copy is down.\nann#1 add ann/tom Tom\n")
}

test "settle waits for an edit that was sent before every message began to be lost" {
  input = "relatives ann bo\nann: add tom Tom\nnetwork loss=100\nsettle\n"
  expect_output(input, "ann#1 add ann/tom Tom\nSettled after 1 tick: ann, bo.\n")
}

test "status counts a message to a copy that's down as lost" {
  input = "relatives ann bo\nbo: crash\nann: add tom Tom\nwait 5\nstatus\n"
  with_tool(() => {
    expect run_command("run", input: input).stdout.lines()[1]
      == "Tick 5: 6 messages sent, 0 repeated, 5 lost, 0 delivered."
  })
}
