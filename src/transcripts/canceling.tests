// Which edits cancel a removal, and how that's reported.
import server/scenarios
import ../main { expect_output }

with scenarios

test "a separation gives back an entry whose removal the merge held back" {
  input = """
    relatives ann bo
    ann: add tom Tom
    bo: add tom Tom
    ann: set tom born 1901
    settle
    ann: remove tom
    bo: merge tom ann/tom
    settle
    bo: separate tom ann/tom
    settle
    ann: restart
    ann: show
    ann: remove tom
    ann: log
    """
  stdout = """
    ann#1 add ann/tom Tom
    bo#1 add bo/tom Tom
    ann#2 set ann/tom born 1901
    Settled after 1 tick: ann, bo.
    ann#3 remove ann/tom
    bo#2 merge bo/tom ann/tom
    Settled after 1 tick: ann, bo.
    bo#3 separate bo/tom ann/tom, withdrawing bo#2
      Now canceled: ann#3 remove ann/tom
    Settled after 1 tick: ann, bo.
    ann's tree, from 6 edits:
      Tom (ann/tom)
        born: 1901
      Tom (bo/tom)
    ann#4 remove ann/tom
    ann's log:
      ann#1 add ann/tom Tom [removed by ann#4]
      bo#1 add bo/tom Tom
      ann#2 set ann/tom born 1901 [removed by ann#4]
      ann#3 remove ann/tom [canceled by bo#3]
      bo#2 merge bo/tom ann/tom [withdrawn by bo#3]
      bo#3 separate bo/tom ann/tom, withdrawing bo#2
      ann#4 remove ann/tom

    """
  expect_output(input, stdout)
}

test "correcting a link keeps an entry whose removal the link held back" {
  input = """
    relatives ann bo
    ann: add tom Tom
    ann: set tom born 1901
    ann: add may May
    ann: add mary Mary
    settle
    ann: remove tom
    bo: link ann/tom ann/may
    settle
    bo: unlink ann/tom ann/may
    bo: crash
    bo: restart
    bo: link ann/tom ann/mary
    settle
    ann: show
    ann: log
    """
  stdout = """
    ann#1 add ann/tom Tom
    ann#2 set ann/tom born 1901
    ann#3 add ann/may May
    ann#4 add ann/mary Mary
    Settled after 1 tick: ann, bo.
    ann#5 remove ann/tom
    bo#1 link ann/tom ann/may
    Settled after 1 tick: ann, bo.
    bo#2 unlink ann/tom ann/may, withdrawing bo#1
      Now canceled: ann#5 remove ann/tom
    bo#3 link ann/tom ann/mary
    Settled after 1 tick: ann, bo.
    ann's tree, from 8 edits:
      Tom (ann/tom)
        born: 1901
        child: Mary (ann/mary)
      May (ann/may)
      Mary (ann/mary)
        parent: Tom (ann/tom)
    ann's log:
      ann#1 add ann/tom Tom
      ann#2 set ann/tom born 1901
      ann#3 add ann/may May
      ann#4 add ann/mary Mary
      ann#5 remove ann/tom [canceled by bo#2]
      bo#1 link ann/tom ann/may [withdrawn by bo#2]
      bo#2 unlink ann/tom ann/may, withdrawing bo#1
      bo#3 link ann/tom ann/mary

    """
  expect_output(input, stdout)
}

test "an unlink cancels the removals of both entries, even if another link would hold them back" {
  input = """
    relatives ann bo
    ann: add tom Tom
    ann: add may May
    ann: add sue Sue
    settle
    ann: remove may
    ann: remove sue
    ann: remove tom
    bo: link ann/tom ann/may
    bo: link ann/tom ann/sue
    settle
    ann: unlink tom may
    ann: show
    ann: unlink tom sue
    ann: remove tom
    settle
    bo: show
    bo: log
    """
  stdout = """
    ann#1 add ann/tom Tom
    ann#2 add ann/may May
    ann#3 add ann/sue Sue
    Settled after 1 tick: ann, bo.
    ann#4 remove ann/may
    ann#5 remove ann/sue
    ann#6 remove ann/tom
    bo#1 link ann/tom ann/may
    bo#2 link ann/tom ann/sue
    Settled after 1 tick: ann, bo.
    ann#7 unlink ann/tom ann/may, withdrawing bo#1
      Now canceled: ann#4 remove ann/may
      Now canceled: ann#6 remove ann/tom
    ann's tree, from 9 edits:
      Tom (ann/tom)
        child: Sue (ann/sue)
      May (ann/may)
      Sue (ann/sue)
        parent: Tom (ann/tom)
      Held back: ann#5 remove ann/sue
        It would take away bo#2 link ann/tom ann/sue
    ann#8 unlink ann/tom ann/sue, withdrawing bo#2
      Now canceled: ann#5 remove ann/sue
    ann#9 remove ann/tom
    Settled after 1 tick: ann, bo.
    bo's tree, from 11 edits:
      May (ann/may)
      Sue (ann/sue)
    bo's log:
      ann#1 add ann/tom Tom [removed by ann#9]
      ann#2 add ann/may May
      ann#3 add ann/sue Sue
      ann#4 remove ann/may [canceled by ann#7]
      bo#1 link ann/tom ann/may [withdrawn by ann#7]
      ann#5 remove ann/sue [canceled by ann#8]
      bo#2 link ann/tom ann/sue [withdrawn by ann#8]
      ann#6 remove ann/tom [canceled by ann#7]
      ann#7 unlink ann/tom ann/may, withdrawing bo#1
      ann#8 unlink ann/tom ann/sue, withdrawing bo#2
      ann#9 remove ann/tom

    """
  expect_output(input, stdout)
}

test "an unlink cancels removals of the entries that its links name, and a separation says so too" {
  input = """
    relatives ann bo
    ann: add tom Tom
    ann: add thomas Tom
    ann: add may May
    settle
    ann: remove tom
    ann: remove thomas
    bo: link ann/thomas ann/may
    bo: merge ann/tom ann/thomas
    settle
    bo: unlink ann/tom ann/may
    bo: show
    bo: separate ann/tom ann/thomas
    bo: show
    """
  stdout = """
    ann#1 add ann/tom Tom
    ann#2 add ann/thomas Tom
    ann#3 add ann/may May
    Settled after 1 tick: ann, bo.
    ann#4 remove ann/tom
    ann#5 remove ann/thomas
    bo#1 link ann/thomas ann/may
    bo#2 merge ann/tom ann/thomas
    Settled after 1 tick: ann, bo.
    bo#3 unlink ann/tom ann/may, withdrawing bo#1
      Now canceled: ann#5 remove ann/thomas
    bo's tree, from 8 edits:
      Tom (ann/tom = ann/thomas)
      May (ann/may)
      Held back: ann#4 remove ann/tom
        It would take away bo#2 merge ann/tom ann/thomas
    bo#4 separate ann/tom ann/thomas, withdrawing bo#2
      Now canceled: ann#4 remove ann/tom
    bo's tree, from 9 edits:
      Tom (ann/tom)
      Tom (ann/thomas)
      May (ann/may)

    """
  expect_output(input, stdout)
}

test "an unlink doesn't cancel a removal that its author hadn't seen" {
  input = """
    relatives ann bo
    ann: add tom Tom
    ann: add may May
    settle
    ann: remove tom
    bo: link ann/tom ann/may
    bo: unlink ann/tom ann/may
    settle
    bo: show
    bo: log
    """
  stdout = """
    ann#1 add ann/tom Tom
    ann#2 add ann/may May
    Settled after 1 tick: ann, bo.
    ann#3 remove ann/tom
    bo#1 link ann/tom ann/may
    bo#2 unlink ann/tom ann/may, withdrawing bo#1
    Settled after 1 tick: ann, bo.
    bo's tree, from 5 edits:
      May (ann/may)
    bo's log:
      ann#1 add ann/tom Tom [removed by ann#3]
      ann#2 add ann/may May
      ann#3 remove ann/tom
      bo#1 link ann/tom ann/may [withdrawn by bo#2]
      bo#2 unlink ann/tom ann/may, withdrawing bo#1

    """
  expect_output(input, stdout)
}

test "a confirmation lists what it cancels after what it brings back" {
  input = """
    relatives ann bo
    ann: add tom Tom
    ann: add may May
    ann: add sue Sue
    settle
    ann: link may sue
    ann: remove tom
    bo: link ann/tom ann/may
    bo: link ann/sue ann/tom
    settle
    bo: unlink ann/tom ann/may
    bo: show
    """
  stdout = """
    ann#1 add ann/tom Tom
    ann#2 add ann/may May
    ann#3 add ann/sue Sue
    Settled after 1 tick: ann, bo.
    ann#4 link ann/may ann/sue
    ann#5 remove ann/tom
    bo#1 link ann/tom ann/may
    bo#2 link ann/sue ann/tom
    Settled after 1 tick: ann, bo.
    bo#3 unlink ann/tom ann/may, withdrawing bo#1
      Now in effect: bo#2 link ann/sue ann/tom
      Now canceled: ann#5 remove ann/tom
    bo's tree, from 8 edits:
      Tom (ann/tom)
        parent: Sue (ann/sue)
      May (ann/may)
        child: Sue (ann/sue)
      Sue (ann/sue)
        parent: May (ann/may)
        child: Tom (ann/tom)

    """
  expect_output(input, stdout)
}

test "a set calls off a held-back removal, and a link or a refused set doesn't" {
  input = """
    relatives ann bo
    ann: add tom Tom
    ann: add may May
    settle
    ann: remove tom
    bo: set ann/tom born 1901
    settle
    ann: set tom parent May
    ann: link tom may
    ann: show
    ann: set tom name Tom
    ann: set tom home York
    settle
    bo: show
    bo: log
    """
  stdout = """
    ann#1 add ann/tom Tom
    ann#2 add ann/may May
    Settled after 1 tick: ann, bo.
    ann#3 remove ann/tom
    bo#1 set ann/tom born 1901
    Settled after 1 tick: ann, bo.
    ann's copy refuses:
      A detail can't be called parent. Use link.
    ann#4 link ann/tom ann/may
    ann's tree, from 5 edits:
      Tom (ann/tom)
        born: 1901
        child: May (ann/may)
      May (ann/may)
        parent: Tom (ann/tom)
      Held back: ann#3 remove ann/tom
        It would take away ann#4 link ann/tom ann/may
    ann#5 set ann/tom name Tom
      Now canceled: ann#3 remove ann/tom
    ann#6 set ann/tom home York
    Settled after 1 tick: ann, bo.
    bo's tree, from 7 edits:
      Tom (ann/tom)
        born: 1901
        home: York
        child: May (ann/may)
      May (ann/may)
        parent: Tom (ann/tom)
    bo's log:
      ann#1 add ann/tom Tom [name replaced by ann#5]
      ann#2 add ann/may May
      ann#3 remove ann/tom [canceled by ann#5]
      bo#1 set ann/tom born 1901
      ann#4 link ann/tom ann/may
      ann#5 set ann/tom name Tom
      ann#6 set ann/tom home York

    """
  expect_output(input, stdout)
}

test "a choice cancels just the removals of the entry that it's printed with" {
  input = """
    relatives ann bo
    ann: add ada Ada
    ann: add granny Granny
    settle
    ann: remove ada
    ann: remove granny
    bo: merge ann/ada ann/granny
    settle
    bo: choose ann/granny name Ada
    settle
    ann: show
    ann: log
    """
  stdout = """
    ann#1 add ann/ada Ada
    ann#2 add ann/granny Granny
    Settled after 1 tick: ann, bo.
    ann#3 remove ann/ada
    ann#4 remove ann/granny
    bo#1 merge ann/ada ann/granny
    Settled after 1 tick: ann, bo.
    bo#2 choose ann/ada name Ada
      Now canceled: ann#3 remove ann/ada
    Settled after 1 tick: ann, bo.
    ann's tree, from 6 edits:
      Ada (ann/ada = ann/granny)
      Held back: ann#4 remove ann/granny
        It would take away bo#1 merge ann/ada ann/granny
    ann's log:
      ann#1 add ann/ada Ada [name replaced by bo#2]
      ann#2 add ann/granny Granny [name replaced by bo#2]
      ann#3 remove ann/ada [canceled by bo#2]
      bo#1 merge ann/ada ann/granny
      ann#4 remove ann/granny [held back by bo#1]
      bo#2 choose ann/ada name Ada

    """
  expect_output(input, stdout)
}

test "the log doesn't say that a canceled removal removed an entry" {
  input = """
    relatives ann bo cy
    ann: add tom Tom
    ann: add may May
    settle
    ann: offline
    ann: remove tom
    bo: link ann/tom ann/may
    cy: remove ann/tom
    settle
    bo: unlink ann/tom ann/may
    ann: online
    settle
    ann: log
    """
  stdout = """
    ann#1 add ann/tom Tom
    ann#2 add ann/may May
    Settled after 1 tick: ann, bo, cy.
    ann#3 remove ann/tom
    bo#1 link ann/tom ann/may
    cy#1 remove ann/tom
    Settled after 1 tick: bo, cy.
    bo#2 unlink ann/tom ann/may, withdrawing bo#1
      Now canceled: cy#1 remove ann/tom
    Settled after 3 ticks: ann, bo, cy.
    ann's log:
      ann#1 add ann/tom Tom [removed by ann#3]
      ann#2 add ann/may May
      ann#3 remove ann/tom
      bo#1 link ann/tom ann/may [withdrawn by bo#2]
      cy#1 remove ann/tom [canceled by bo#2]
      bo#2 unlink ann/tom ann/may, withdrawing bo#1

    """
  expect_output(input, stdout)
}
