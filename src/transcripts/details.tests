// Setting details, the disputes over them, and `choose`.
import server/scenarios
import ../main { expect_output }

with scenarios

test "a detail can't be called parent or child, or have no name" {
  input = """
    relatives ann
    ann: add tom Tom
    ann: set tom parent "Tom (ann/tom)"
    ann: set tom child ""
    ann: set tom "" 1901
    ann: set may parent Tom
    ann: set tom godparent Ada
    ann: show
    """
  stdout = """
    ann#1 add ann/tom Tom
    ann's copy refuses:
      A detail can't be called parent. Use link.
    ann's copy refuses:
      A detail can't be called child. Use link.
    ann's copy refuses:
      A detail needs a name.
    ann's copy refuses:
      This copy has no entry ann/may.
    ann#2 set ann/tom godparent Ada
    ann's tree, from 2 edits:
      Tom (ann/tom)
        godparent: Ada

    """
  expect_output(input, stdout)
}

test "details that were set apart are disputed until someone who has them all sets one" {
  input = """
    relatives ann bo cy
    ann: add tom Tom
    ann: set tom born 1899
    ann: set tom born 1900
    settle
    ann: set tom born 1901
    bo: set ann/tom born 1902
    cy: set ann/tom born 1901
    ann: set tom home York
    bo: set ann/tom home York
    settle
    bo: show
    bo: disputes
    bo: log
    bo: set ann/tom born 1903
    bo: show
    """
  stdout = """
    ann#1 add ann/tom Tom
    ann#2 set ann/tom born 1899
    ann#3 set ann/tom born 1900
    Settled after 1 tick: ann, bo, cy.
    ann#4 set ann/tom born 1901
    bo#1 set ann/tom born 1902
    cy#1 set ann/tom born 1901
    ann#5 set ann/tom home York
    bo#2 set ann/tom home York
    Settled after 1 tick: ann, bo, cy.
    bo's tree, from 8 edits:
      Tom (ann/tom)
        born: 1901
        home: York
        Disputed born: 1901 or 1902
    bo's disputes:
      born of Tom (ann/tom)
        ann#4 set ann/tom born 1901
        bo#1 set ann/tom born 1902
        cy#1 set ann/tom born 1901
    bo's log:
      ann#1 add ann/tom Tom
      ann#2 set ann/tom born 1899 [born replaced by cy#1]
      ann#3 set ann/tom born 1900 [born replaced by cy#1]
      ann#4 set ann/tom born 1901
      bo#1 set ann/tom born 1902 [born disputed by cy#1]
      cy#1 set ann/tom born 1901
      ann#5 set ann/tom home York
      bo#2 set ann/tom home York
    bo#3 set ann/tom born 1903
    bo's tree, from 9 edits:
      Tom (ann/tom)
        born: 1903
        home: York

    """
  expect_output(input, stdout)
}

test "a set settles a dispute, and stays with the entry that it named" {
  input = """
    relatives ann
    ann: add a Tom
    ann: add b Tom
    ann: set a born 1901
    ann: set b born 1902
    ann: merge a b
    ann: disputes
    ann: set b born 1903
    ann: set a born 1904
    ann: show
    ann: separate a b
    ann: show
    """
  stdout = """
    ann#1 add ann/a Tom
    ann#2 add ann/b Tom
    ann#3 set ann/a born 1901
    ann#4 set ann/b born 1902
    ann#5 merge ann/a ann/b
    ann's disputes:
      born of Tom (ann/a = ann/b)
        ann#3 set ann/a born 1901
        ann#4 set ann/b born 1902
    ann#6 set ann/b born 1903
    ann#7 set ann/a born 1904
    ann's tree, from 7 edits:
      Tom (ann/a = ann/b)
        born: 1904
    ann#8 separate ann/a ann/b, withdrawing ann#5
    ann's tree, from 8 edits:
      Tom (ann/a)
        born: 1904
      Tom (ann/b)
        born: 1903

    """
  expect_output(input, stdout)
}

test "a choice stays with the entry that gave its value, through a separation and a new merge" {
  input = """
    relatives ann bo
    ann: add ada "Ada Louise Reed"
    ann: set ada born "3 May 1901"
    bo: add granny Granny
    bo: set granny born "about 1900"
    bo: set granny home Leeds
    bo: add may May
    bo: link granny may
    settle
    ann: merge ada bo/granny
    ann: show
    ann: disputes
    ann: choose ada born "about 1900"
    ann: choose bo/granny name "Ada Louise Reed"
    settle
    bo: show
    bo: separate granny ann/ada
    bo: show
    bo: merge granny ann/ada
    bo: disputes
    """
  stdout = """
    ann#1 add ann/ada 'Ada Louise Reed'
    ann#2 set ann/ada born '3 May 1901'
    bo#1 add bo/granny Granny
    bo#2 set bo/granny born 'about 1900'
    bo#3 set bo/granny home Leeds
    bo#4 add bo/may May
    bo#5 link bo/granny bo/may
    Settled after 1 tick: ann, bo.
    ann#3 merge ann/ada bo/granny
    ann's tree, from 8 edits:
      Granny (ann/ada = bo/granny)
        born: about 1900
        home: Leeds
        Disputed name: 'Ada Louise Reed' or Granny
        Disputed born: '3 May 1901' or 'about 1900'
        child: May (bo/may)
      May (bo/may)
        parent: Granny (ann/ada = bo/granny)
    ann's disputes:
      name of Granny (ann/ada = bo/granny)
        ann#1 add ann/ada 'Ada Louise Reed'
        bo#1 add bo/granny Granny
      born of Granny (ann/ada = bo/granny)
        ann#2 set ann/ada born '3 May 1901'
        bo#2 set bo/granny born 'about 1900'
    ann#4 choose bo/granny born 'about 1900'
    ann#5 choose ann/ada name 'Ada Louise Reed'
    Settled after 1 tick: ann, bo.
    bo's tree, from 10 edits:
      Ada Louise Reed (ann/ada = bo/granny)
        born: about 1900
        home: Leeds
        child: May (bo/may)
      May (bo/may)
        parent: Ada Louise Reed (ann/ada = bo/granny)
    bo#6 separate bo/granny ann/ada, withdrawing ann#3
    bo's tree, from 11 edits:
      Ada Louise Reed (ann/ada)
        born: 3 May 1901
      Granny (bo/granny)
        born: about 1900
        home: Leeds
        child: May (bo/may)
      May (bo/may)
        parent: Granny (bo/granny)
    bo#7 merge bo/granny ann/ada
    bo's disputes:
      None.

    """
  expect_output(input, stdout)
}

test "an erasure can be disputed, and chosen" {
  input = """
    relatives ann bo
    ann: add tom Tom
    ann: set tom died 1950
    ann: set tom home York
    settle
    ann: set tom died 1951
    bo: set ann/tom died ""
    bo: set ann/tom home ""
    settle
    ann: show
    ann: disputes tom
    ann: choose tom died ""
    ann: show
    """
  stdout = """
    ann#1 add ann/tom Tom
    ann#2 set ann/tom died 1950
    ann#3 set ann/tom home York
    Settled after 1 tick: ann, bo.
    ann#4 set ann/tom died 1951
    bo#1 set ann/tom died ''
    bo#2 set ann/tom home ''
    Settled after 1 tick: ann, bo.
    ann's tree, from 6 edits:
      Tom (ann/tom)
        Disputed died: 1951 or ''
    ann's disputes:
      died of Tom (ann/tom)
        ann#4 set ann/tom died 1951
        bo#1 set ann/tom died ''
    ann#5 choose ann/tom died ''
    ann's tree, from 7 edits:
      Tom (ann/tom)

    """
  expect_output(input, stdout)
}

test "a choice is refused for the first reason that applies, or takes the latest entry" {
  input = """
    relatives ann
    ann: add a Tom
    ann: add b Tom
    ann: add c Thomas
    ann: add may May
    ann: merge a b
    ann: disputes
    ann: merge b c
    ann: disputes b
    ann: disputes may
    ann: disputes zed
    ann: choose zed name Tom
    ann: choose may name May
    ann: choose c born 1901
    ann: choose c name tom
    ann: choose c name Tom
    ann: choose c name Thomas
    ann: crash
    ann: disputes
    ann: choose a name Tom
    """
  stdout = """
    ann#1 add ann/a Tom
    ann#2 add ann/b Tom
    ann#3 add ann/c Thomas
    ann#4 add ann/may May
    ann#5 merge ann/a ann/b
    ann's disputes:
      None.
    ann#6 merge ann/b ann/c
    ann's disputes:
      name of Thomas (ann/a = ann/b = ann/c)
        ann#1 add ann/a Tom
        ann#2 add ann/b Tom
        ann#3 add ann/c Thomas
    ann's disputes:
      None.
    ann's copy refuses:
      This copy has no entry ann/zed.
    ann's copy refuses:
      This copy has no entry ann/zed.
    ann's copy refuses:
      ann/may has no dispute over name.
    ann's copy refuses:
      ann/c has no dispute over born.
    ann's copy refuses:
      That isn't one of the disputed values.
    ann#7 choose ann/b name Tom
    ann's copy refuses:
      ann/c has no dispute over name.
    ann's copy is down.
    ann's copy is down.

    """
  expect_output(input, stdout)
}

test "two relatives who choose differently while apart have a new dispute" {
  input = """
    relatives ann bo cy
    ann: add tom Tom
    settle
    ann: set tom born 1901
    bo: set ann/tom born 1902
    settle
    ann: choose tom born 1902
    bo: choose ann/tom born 1901
    settle
    cy: crash
    cy: restart
    cy: disputes
    ann: choose tom born 1902
    cy: choose ann/tom born 1902
    settle
    bo: show
    """
  stdout = """
    ann#1 add ann/tom Tom
    Settled after 1 tick: ann, bo, cy.
    ann#2 set ann/tom born 1901
    bo#1 set ann/tom born 1902
    Settled after 1 tick: ann, bo, cy.
    ann#3 choose ann/tom born 1902
    bo#2 choose ann/tom born 1901
    Settled after 1 tick: ann, bo, cy.
    cy's disputes:
      born of Tom (ann/tom)
        ann#3 choose ann/tom born 1902
        bo#2 choose ann/tom born 1901
    ann#4 choose ann/tom born 1902
    cy#1 choose ann/tom born 1902
    Settled after 1 tick: ann, bo, cy.
    bo's tree, from 7 edits:
      Tom (ann/tom)
        born: 1902

    """
  expect_output(input, stdout)
}

test "a separation brings back a dispute that another entry's value had settled" {
  input = """
    relatives ann bo
    ann: add a Tom
    ann: add b Tom
    ann: set b born 1900
    settle
    ann: set a born 1901
    bo: set ann/a born 1902
    settle
    ann: merge a b
    ann: show
    ann: choose a born 1900
    ann: show
    ann: separate a b
    ann: show
    """
  stdout = """
    ann#1 add ann/a Tom
    ann#2 add ann/b Tom
    ann#3 set ann/b born 1900
    Settled after 1 tick: ann, bo.
    ann#4 set ann/a born 1901
    bo#1 set ann/a born 1902
    Settled after 1 tick: ann, bo.
    ann#5 merge ann/a ann/b
    ann's tree, from 6 edits:
      Tom (ann/a = ann/b)
        born: 1902
        Disputed born: 1900 or 1901 or 1902
    ann#6 choose ann/b born 1900
    ann's tree, from 7 edits:
      Tom (ann/a = ann/b)
        born: 1900
    ann#7 separate ann/a ann/b, withdrawing ann#5
    ann's tree, from 8 edits:
      Tom (ann/a)
        born: 1902
        Disputed born: 1901 or 1902
      Tom (ann/b)
        born: 1900

    """
  expect_output(input, stdout)
}

test "a choice doesn't replace a value that its author hadn't seen" {
  input = """
    relatives ann bo
    ann: add a Tom
    ann: add b Tom
    ann: set a born 1901
    ann: set b born 1902
    settle
    ann: merge a b
    ann: choose b born 1901
    bo: set ann/b born 1903
    settle
    bo: disputes
    bo: choose ann/a born 1902
    bo: log
    """
  stdout = """
    ann#1 add ann/a Tom
    ann#2 add ann/b Tom
    ann#3 set ann/a born 1901
    ann#4 set ann/b born 1902
    Settled after 1 tick: ann, bo.
    ann#5 merge ann/a ann/b
    ann#6 choose ann/a born 1901
    bo#1 set ann/b born 1903
    Settled after 1 tick: ann, bo.
    bo's disputes:
      born of Tom (ann/a = ann/b)
        bo#1 set ann/b born 1903
        ann#6 choose ann/a born 1901
    bo's copy refuses:
      That isn't one of the disputed values.
    bo's log:
      ann#1 add ann/a Tom
      ann#2 add ann/b Tom
      ann#3 set ann/a born 1901 [born replaced by ann#6]
      ann#4 set ann/b born 1902 [born replaced by ann#6]
      ann#5 merge ann/a ann/b
      bo#1 set ann/b born 1903 [born disputed by ann#6]
      ann#6 choose ann/a born 1901

    """
  expect_output(input, stdout)
}

test "the log names the latest edit that really replaced a value" {
  input = """
    relatives ann bo
    ann: add tom Tom
    settle
    ann: set tom born 1901
    ann: set tom born 1903
    bo: set ann/tom born 1900
    bo: set ann/tom born 1902
    ann: set tom home York
    bo: set ann/tom home York
    settle
    ann: log
    ann: choose tom born 1903
    ann: log
    """
  stdout = """
    ann#1 add ann/tom Tom
    Settled after 1 tick: ann, bo.
    ann#2 set ann/tom born 1901
    ann#3 set ann/tom born 1903
    bo#1 set ann/tom born 1900
    bo#2 set ann/tom born 1902
    ann#4 set ann/tom home York
    bo#3 set ann/tom home York
    Settled after 1 tick: ann, bo.
    ann's log:
      ann#1 add ann/tom Tom
      ann#2 set ann/tom born 1901 [born replaced by ann#3]
      bo#1 set ann/tom born 1900 [born replaced by bo#2]
      ann#3 set ann/tom born 1903 [born disputed by bo#2]
      bo#2 set ann/tom born 1902
      ann#4 set ann/tom home York
      bo#3 set ann/tom home York
    ann#5 choose ann/tom born 1903
    ann's log:
      ann#1 add ann/tom Tom
      ann#2 set ann/tom born 1901 [born replaced by ann#5]
      bo#1 set ann/tom born 1900 [born replaced by ann#5]
      ann#3 set ann/tom born 1903 [born replaced by ann#5]
      bo#2 set ann/tom born 1902 [born replaced by ann#5]
      ann#4 set ann/tom home York
      bo#3 set ann/tom home York
      ann#5 choose ann/tom born 1903

    """
  expect_output(input, stdout)
}
