// When `remove` takes an entry, and what holds it back.
import server/scenarios
import ../main { expect_output }

with scenarios

test "a removed entry leaves every copy's tree, and stays in the log" {
  input = """
    relatives ann bo
    ann: add ada "Ada Reed"
    ann: add tom "Tom Reed"
    ann: set tom born 1901
    ann: remove tom
    ann: show
    settle
    bo: show
    bo: log
    """
  stdout = """
    ann#1 add ann/ada 'Ada Reed'
    ann#2 add ann/tom 'Tom Reed'
    ann#3 set ann/tom born 1901
    ann#4 remove ann/tom
    ann's tree, from 4 edits:
      Ada Reed (ann/ada)
    Settled after 1 tick: ann, bo.
    bo's tree, from 4 edits:
      Ada Reed (ann/ada)
    bo's log:
      ann#1 add ann/ada 'Ada Reed'
      ann#2 add ann/tom 'Tom Reed' [removed by ann#4]
      ann#3 set ann/tom born 1901 [removed by ann#4]
      ann#4 remove ann/tom

    """
  expect_output(input, stdout)
}

test "a removal takes the entry's disputes with it" {
  input = """
    relatives ann bo
    ann: add tom Tom
    ann: add may May
    settle
    ann: set tom born 1901
    bo: set ann/tom born 1902
    ann: set tom home Leeds
    bo: set ann/tom home York
    ann: set may born 1930
    bo: set ann/may born 1931
    settle
    bo: choose ann/tom home Leeds
    bo: remove ann/tom
    settle
    ann: disputes
    ann: show
    ann: log
    """
  stdout = """
    ann#1 add ann/tom Tom
    ann#2 add ann/may May
    Settled after 1 tick: ann, bo.
    ann#3 set ann/tom born 1901
    bo#1 set ann/tom born 1902
    ann#4 set ann/tom home Leeds
    bo#2 set ann/tom home York
    ann#5 set ann/may born 1930
    bo#3 set ann/may born 1931
    Settled after 1 tick: ann, bo.
    bo#4 choose ann/tom home Leeds
    bo#5 remove ann/tom
    Settled after 1 tick: ann, bo.
    ann's disputes:
      born of May (ann/may)
        ann#5 set ann/may born 1930
        bo#3 set ann/may born 1931
    ann's tree, from 10 edits:
      May (ann/may)
        born: 1931
        Disputed born: 1930 or 1931
    ann's log:
      ann#1 add ann/tom Tom [removed by bo#5]
      ann#2 add ann/may May
      ann#3 set ann/tom born 1901 [removed by bo#5]
      bo#1 set ann/tom born 1902 [removed by bo#5]
      ann#4 set ann/tom home Leeds [removed by bo#5]
      bo#2 set ann/tom home York [removed by bo#5]
      ann#5 set ann/may born 1930 [born disputed by bo#3]
      bo#3 set ann/may born 1931
      bo#4 choose ann/tom home Leeds [removed by bo#5]
      bo#5 remove ann/tom

    """
  expect_output(input, stdout)
}

test "an entry has to be unlinked and separated before it's removed" {
  input = """
    relatives ann
    ann: add tom Tom
    ann: add thomas Thomas
    ann: add may May
    ann: link tom may
    ann: remove tom
    ann: remove may
    ann: merge tom thomas
    ann: unlink tom may
    ann: remove tom
    ann: remove thomas
    ann: set tom born 1901
    ann: set thomas born 1902
    ann: separate tom thomas
    ann: remove thomas
    ann: remove may
    ann: show
    ann: log
    """
  stdout = """
    ann#1 add ann/tom Tom
    ann#2 add ann/thomas Thomas
    ann#3 add ann/may May
    ann#4 link ann/tom ann/may
    ann's copy refuses:
      ann/tom still has a link or a merge.
    ann's copy refuses:
      ann/may still has a link or a merge.
    ann#5 merge ann/tom ann/thomas
    ann#6 unlink ann/tom ann/may, withdrawing ann#4
    ann's copy refuses:
      ann/tom still has a link or a merge.
    ann's copy refuses:
      ann/thomas still has a link or a merge.
    ann#7 set ann/tom born 1901
    ann#8 set ann/thomas born 1902
    ann#9 separate ann/tom ann/thomas, withdrawing ann#5
    ann#10 remove ann/thomas
    ann#11 remove ann/may
    ann's tree, from 11 edits:
      Tom (ann/tom)
        born: 1901
    ann's log:
      ann#1 add ann/tom Tom
      ann#2 add ann/thomas Thomas [removed by ann#10]
      ann#3 add ann/may May [removed by ann#11]
      ann#4 link ann/tom ann/may [withdrawn by ann#6]
      ann#5 merge ann/tom ann/thomas [withdrawn by ann#9]
      ann#6 unlink ann/tom ann/may, withdrawing ann#4
      ann#7 set ann/tom born 1901
      ann#8 set ann/thomas born 1902 [removed by ann#10]
      ann#9 separate ann/tom ann/thomas, withdrawing ann#5
      ann#10 remove ann/thomas
      ann#11 remove ann/may

    """
  expect_output(input, stdout)
}

test "any request that names a removed entry is refused, and its tag stays taken" {
  input = """
    relatives ann bo
    ann: add tom Tom
    ann: add may May
    ann: remove zed
    ann: remove tom
    ann: remove tom
    ann: add tom Thomas
    ann: set tom parent May
    ann: choose tom name Tom
    ann: disputes tom
    ann: link may tom
    ann: unlink tom may
    ann: merge tom tom
    ann: separate may tom
    ann: link zed tom
    ann: link tom zed
    ann: set may born 1930
    settle
    bo: add tom Tommy
    bo: show
    """
  stdout = """
    ann#1 add ann/tom Tom
    ann#2 add ann/may May
    ann's copy refuses:
      This copy has no entry ann/zed.
    ann#3 remove ann/tom
    ann's copy refuses:
      ann/tom was removed.
    ann's copy refuses:
      ann/tom was removed.
    ann's copy refuses:
      ann/tom was removed.
    ann's copy refuses:
      ann/tom was removed.
    ann's copy refuses:
      ann/tom was removed.
    ann's copy refuses:
      ann/tom was removed.
    ann's copy refuses:
      ann/tom was removed.
    ann's copy refuses:
      ann/tom was removed.
    ann's copy refuses:
      ann/tom was removed.
    ann's copy refuses:
      This copy has no entry ann/zed.
    ann's copy refuses:
      ann/tom was removed.
    ann#4 set ann/may born 1930
    Settled after 1 tick: ann, bo.
    bo#1 add bo/tom Tommy
    bo's tree, from 5 edits:
      May (ann/may)
        born: 1930
      Tommy (bo/tom)

    """
  expect_output(input, stdout)
}

test "a removal is lost with a save that's cut off, and survives a crash once confirmed" {
  input = """
    relatives ann
    ann: add ada Ada
    ann: add tom Tom
    ann: crash saving 40
    ann: remove tom
    ann: remove tom
    ann: restart
    ann: show
    ann: remove tom
    ann: crash
    ann: restart
    ann: set tom born 1901
    ann: set ada born 1900
    ann: show
    """
  stdout = """
    ann#1 add ann/ada Ada
    ann#2 add ann/tom Tom
    ann crashed while saving, so the edit isn't confirmed.
    ann's copy is down.
    ann's tree, from 2 edits:
      Ada (ann/ada)
      Tom (ann/tom)
    ann#3 remove ann/tom
    ann's copy refuses:
      ann/tom was removed.
    ann#4 set ann/ada born 1900
    ann's tree, from 4 edits:
      Ada (ann/ada)
        born: 1900

    """
  expect_output(input, stdout)
}

test "the log names the later of two removals" {
  input = """
    relatives ann bo cy
    ann: add ada Ada
    ann: add tom Tom
    settle
    bo: remove ann/tom
    ann: remove tom
    settle
    cy: show
    cy: log
    """
  stdout = """
    ann#1 add ann/ada Ada
    ann#2 add ann/tom Tom
    Settled after 1 tick: ann, bo, cy.
    bo#1 remove ann/tom
    ann#3 remove ann/tom
    Settled after 1 tick: ann, bo, cy.
    cy's tree, from 4 edits:
      Ada (ann/ada)
    cy's log:
      ann#1 add ann/ada Ada
      ann#2 add ann/tom Tom [removed by bo#1]
      ann#3 remove ann/tom
      bo#1 remove ann/tom

    """
  expect_output(input, stdout)
}

test "show and log say what holds a removal back" {
  input = """
    relatives ann bo
    ann: add tom Tom
    ann: add may May
    settle
    ann: remove tom
    bo: set ann/tom born 1901
    bo: link ann/tom ann/may
    settle
    ann: show
    ann: log
    ann: remove tom
    ann: unlink tom may
    ann: log
    ann: remove tom
    ann: show
    """
  stdout = """
    ann#1 add ann/tom Tom
    ann#2 add ann/may May
    Settled after 1 tick: ann, bo.
    ann#3 remove ann/tom
    bo#1 set ann/tom born 1901
    bo#2 link ann/tom ann/may
    Settled after 1 tick: ann, bo.
    ann's tree, from 5 edits:
      Tom (ann/tom)
        born: 1901
        child: May (ann/may)
      May (ann/may)
        parent: Tom (ann/tom)
      Held back: ann#3 remove ann/tom
        It would take away bo#2 link ann/tom ann/may
    ann's log:
      ann#1 add ann/tom Tom
      ann#2 add ann/may May
      ann#3 remove ann/tom [held back by bo#2]
      bo#1 set ann/tom born 1901
      bo#2 link ann/tom ann/may
    ann's copy refuses:
      ann/tom still has a link or a merge.
    ann#4 unlink ann/tom ann/may, withdrawing bo#2
      Now canceled: ann#3 remove ann/tom
    ann's log:
      ann#1 add ann/tom Tom
      ann#2 add ann/may May
      ann#3 remove ann/tom [canceled by ann#4]
      bo#1 set ann/tom born 1901
      bo#2 link ann/tom ann/may [withdrawn by ann#4]
      ann#4 unlink ann/tom ann/may, withdrawing bo#2
    ann#5 remove ann/tom
    ann's tree, from 7 edits:
      May (ann/may)

    """
  expect_output(input, stdout)
}

test "edits wait for their entry, and a link that's waiting stops a removal" {
  input = """
    relatives ann bo
    ann: add tom Tom
    settle
    network loss=100
    bo: add may May
    bo: add sue Sue
    network
    bo: link ann/tom may
    bo: set may born 1930
    bo: remove sue
    wait 1
    ann: show
    ann: log
    ann: remove tom
    ann: unlink tom bo/may
    settle
    ann: show
    """
  stdout = """
    ann#1 add ann/tom Tom
    Settled after 1 tick: ann, bo.
    bo#1 add bo/may May
    bo#2 add bo/sue Sue
    bo#3 link ann/tom bo/may
    bo#4 set bo/may born 1930
    bo#5 remove bo/sue
    ann's tree, from 4 edits:
      Tom (ann/tom)
      Waiting for an entry to arrive: bo#3 link ann/tom bo/may
      Waiting for an entry to arrive: bo#4 set bo/may born 1930
      Waiting for an entry to arrive: bo#5 remove bo/sue
    ann's log:
      ann#1 add ann/tom Tom
      bo#3 link ann/tom bo/may [waiting for an entry to arrive]
      bo#4 set bo/may born 1930 [waiting for an entry to arrive]
      bo#5 remove bo/sue [waiting for an entry to arrive]
    ann's copy refuses:
      ann/tom still has a link or a merge.
    ann's copy refuses:
      This copy has no entry bo/may.
    Settled after 1 tick: ann, bo.
    ann's tree, from 6 edits:
      Tom (ann/tom)
        child: May (bo/may)
      May (bo/may)
        born: 1930
        parent: Tom (ann/tom)

    """
  expect_output(input, stdout)
}
