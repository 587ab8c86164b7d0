// What a script prints for edits that are made after catching up.
import server/scenarios
import ../main { expect_output }

with scenarios

test "relatives who take turns build on each other's entries, and a loop through them all is refused" {
  input = """
    relatives ann bo cy di
    ann: add ada Ada
    ann: set ada born 1900
    settle
    bo: add ben Ben
    bo: link ann/ada ben
    settle
    cy: add cal Cal
    cy: link bo/ben cal
    settle
    di: set ann/ada born 1901
    di: link cy/cal ann/ada
    di: show
    """
  stdout = """
    ann#1 add ann/ada Ada
    ann#2 set ann/ada born 1900
    Settled after 1 tick: ann, bo, cy, di.
    bo#1 add bo/ben Ben
    bo#2 link ann/ada bo/ben
    Settled after 1 tick: ann, bo, cy, di.
    cy#1 add cy/cal Cal
    cy#2 link bo/ben cy/cal
    Settled after 1 tick: ann, bo, cy, di.
    di#1 set ann/ada born 1901
    di's copy refuses:
      It would make Cal (cy/cal) their own ancestor:
        Cal (cy/cal) is a parent of Ada (ann/ada), by this edit
        Ada (ann/ada) is a parent of Ben (bo/ben), by bo#2
        Ben (bo/ben) is a parent of Cal (cy/cal), by cy#2
    di's tree, from 7 edits:
      Ada (ann/ada)
        born: 1901
        child: Ben (bo/ben)
      Ben (bo/ben)
        parent: Ada (ann/ada)
        child: Cal (cy/cal)
      Cal (cy/cal)
        parent: Ben (bo/ben)

    """
  expect_output(input, stdout)
}

test "a set replaces the values that were caught up on, though each arrived twice" {
  input = """
    relatives ann bo cy
    network repeat=100
    ann: add ada Ada
    ann: set ada born 1900
    ann: set ada born 1901
    settle
    bo: set ann/ada born 1902
    bo: log
    """
  stdout = """
    ann#1 add ann/ada Ada
    ann#2 set ann/ada born 1900
    ann#3 set ann/ada born 1901
    Settled after 1 tick: ann, bo, cy.
    bo#1 set ann/ada born 1902
    bo's log:
      ann#1 add ann/ada Ada
      ann#2 set ann/ada born 1900 [born replaced by bo#1]
      ann#3 set ann/ada born 1901 [born replaced by bo#1]
      bo#1 set ann/ada born 1902

    """
  expect_output(input, stdout)
}

test "entries that were caught up on can be merged, chosen between and separated" {
  input = """
    relatives ann bo cy
    ann: add ada Ada
    ann: set ada born 1900
    bo: add addie Ada
    bo: set addie born 1901
    settle
    cy: merge ann/ada bo/addie
    cy: disputes
    cy: choose bo/addie born 1900
    cy: separate ann/ada bo/addie
    cy: show
    """
  stdout = """
    ann#1 add ann/ada Ada
    ann#2 set ann/ada born 1900
    bo#1 add bo/addie Ada
    bo#2 set bo/addie born 1901
    Settled after 1 tick: ann, bo, cy.
    cy#1 merge ann/ada bo/addie
    cy's disputes:
      born of Ada (ann/ada = bo/addie)
        ann#2 set ann/ada born 1900
        bo#2 set bo/addie born 1901
    cy#2 choose ann/ada born 1900
    cy#3 separate ann/ada bo/addie, withdrawing cy#1
    cy's tree, from 7 edits:
      Ada (ann/ada)
        born: 1900
      Ada (bo/addie)
        born: 1901

    """
  expect_output(input, stdout)
}

test "a copy that catches up and restarts can link what it got, which then can't be removed" {
  input = """
    relatives ann bo cy
    ann: add ada Ada
    bo: add ben Ben
    ann: set ada born 1900
    bo: set ben born 1930
    settle
    cy: crash
    cy: restart
    cy: link ann/ada bo/ben
    cy: remove bo/ben
    cy: log
    """
  stdout = """
    ann#1 add ann/ada Ada
    bo#1 add bo/ben Ben
    ann#2 set ann/ada born 1900
    bo#2 set bo/ben born 1930
    Settled after 1 tick: ann, bo, cy.
    cy#1 link ann/ada bo/ben
    cy's copy refuses:
      bo/ben still has a link or a merge.
    cy's log:
      ann#1 add ann/ada Ada
      bo#1 add bo/ben Ben
      ann#2 set ann/ada born 1900
      bo#2 set bo/ben born 1930
      cy#1 link ann/ada bo/ben

    """
  expect_output(input, stdout)
}
