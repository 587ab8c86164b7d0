// What `unlink` and `separate` withdraw, and what their confirmations say.
import server/scenarios { run_command }
import ../main { expect_output, with_tool }

with scenarios

test "links that were unlinked from a merged person don't return with a separation" {
  input = """
    relatives ann
    ann: add ada Ada
    ann: add addie Addie
    ann: add tom Tom
    ann: link ada tom
    ann: link addie tom
    ann: merge ada addie
    ann: unlink ada tom
    ann: separate ada addie
    ann: show
    """
  stdout = """
    ann#1 add ann/ada Ada
    ann#2 add ann/addie Addie
    ann#3 add ann/tom Tom
    ann#4 link ann/ada ann/tom
    ann#5 link ann/addie ann/tom
    ann#6 merge ann/ada ann/addie
    ann#7 unlink ann/ada ann/tom, withdrawing ann#4, ann#5
    ann#8 separate ann/ada ann/addie, withdrawing ann#6
    ann's tree, from 8 edits:
      Ada (ann/ada)
      Addie (ann/addie)
      Tom (ann/tom)

    """
  expect_output(input, stdout)
}

test "a separation gives back the link that a mistaken merge set aside, and says so" {
  input = """
    relatives ann bo
    ann: add sr "John Reed"
    ann: add jr "Jack Reed"
    settle
    ann: merge sr jr
    bo: link ann/sr ann/jr
    settle
    ann: unlink jr sr
    ann: unlink sr sr
    ann: separate sr jr
    ann: show
    """
  stdout = """
    ann#1 add ann/sr 'John Reed'
    ann#2 add ann/jr 'Jack Reed'
    Settled after 1 tick: ann, bo.
    ann#3 merge ann/sr ann/jr
    bo#1 link ann/sr ann/jr
    Settled after 1 tick: ann, bo.
    ann's copy refuses:
      ann/jr isn't linked as a parent of ann/sr.
    ann's copy refuses:
      ann/sr isn't linked as a parent of ann/sr.
    ann#4 separate ann/sr ann/jr, withdrawing ann#3
      Now in effect: bo#1 link ann/sr ann/jr
    ann's tree, from 5 edits:
      John Reed (ann/sr)
        child: Jack Reed (ann/jr)
      Jack Reed (ann/jr)
        parent: John Reed (ann/sr)

    """
  expect_output(input, stdout)
}

test "an undo doesn't list what it withdraws, and its peers list nothing" {
  input = """
    relatives ann bo cy
    ann: add sr John
    ann: add jr Jack
    settle
    ann: merge sr jr
    bo: link ann/jr ann/sr
    bo: link ann/jr ann/sr
    cy: link ann/sr ann/jr
    settle
    ann: unlink jr sr
    ann: separate sr jr
    settle
    bo: show
    """
  stdout = """
    ann#1 add ann/sr John
    ann#2 add ann/jr Jack
    Settled after 1 tick: ann, bo, cy.
    ann#3 merge ann/sr ann/jr
    bo#1 link ann/jr ann/sr
    bo#2 link ann/jr ann/sr
    cy#1 link ann/sr ann/jr
    Settled after 1 tick: ann, bo, cy.
    ann#4 unlink ann/jr ann/sr, withdrawing bo#1, bo#2
    ann#5 separate ann/sr ann/jr, withdrawing ann#3
      Now in effect: cy#1 link ann/sr ann/jr
    Settled after 1 tick: ann, bo, cy.
    bo's tree, from 8 edits:
      John (ann/sr)
        child: Jack (ann/jr)
      Jack (ann/jr)
        parent: John (ann/sr)

    """
  expect_output(input, stdout)
}

test "an undo lists what it brings back and what it pushes aside" {
  input = """
    relatives ann bo
    ann: add ada Ada
    ann: add addie Addie
    ann: add may May
    ann: link may ada
    settle
    ann: merge ada addie
    bo: link ann/addie ann/may
    settle
    ann: link may addie
    ann: separate ada addie
    ann: unlink addie may
    ann: show
    """
  stdout = """
    ann#1 add ann/ada Ada
    ann#2 add ann/addie Addie
    ann#3 add ann/may May
    ann#4 link ann/may ann/ada
    Settled after 1 tick: ann, bo.
    ann#5 merge ann/ada ann/addie
    bo#1 link ann/addie ann/may
    Settled after 1 tick: ann, bo.
    ann#6 link ann/may ann/addie
    ann#7 separate ann/ada ann/addie, withdrawing ann#5
      Now in effect: bo#1 link ann/addie ann/may
      Now set aside: ann#6 link ann/may ann/addie
    ann#8 unlink ann/addie ann/may, withdrawing bo#1
      Now in effect: ann#6 link ann/may ann/addie
    ann's tree, from 9 edits:
      Ada (ann/ada)
        parent: May (ann/may)
      Addie (ann/addie)
        parent: May (ann/may)
      May (ann/may)
        child: Ada (ann/ada)
        child: Addie (ann/addie)

    """
  expect_output(input, stdout)
}

test "an undo lists nothing until it's confirmed, nor an edit that stays set aside" {
  input = """
    relatives ann bo cy
    ann: add tom Tom
    ann: add thomas Thomas
    settle
    ann: link tom thomas
    bo: merge ann/tom ann/thomas
    cy: link ann/thomas ann/tom
    settle
    ann: crash saving 0
    ann: unlink tom thomas
    ann: restart
    ann: unlink tom thomas
    ann: log
    """
  stdout = """
    ann#1 add ann/tom Tom
    ann#2 add ann/thomas Thomas
    Settled after 1 tick: ann, bo, cy.
    ann#3 link ann/tom ann/thomas
    bo#1 merge ann/tom ann/thomas
    cy#1 link ann/thomas ann/tom
    Settled after 1 tick: ann, bo, cy.
    ann crashed while saving, so the edit isn't confirmed.
    ann#4 unlink ann/tom ann/thomas, withdrawing ann#3
      Now in effect: bo#1 merge ann/tom ann/thomas
    ann's log:
      ann#1 add ann/tom Tom [name disputed by ann#2]
      ann#2 add ann/thomas Thomas
      ann#3 link ann/tom ann/thomas [withdrawn by ann#4]
      bo#1 merge ann/tom ann/thomas
      cy#1 link ann/thomas ann/tom [set aside: it would close a loop with bo#1]
      ann#4 unlink ann/tom ann/thomas, withdrawing ann#3

    """
  expect_output(input, stdout)
}

test "an undo that's saved but not confirmed lists nothing, even after a restart" {
  input = """
    relatives ann bo
    ann: add ada Ada
    ann: add tom Tom
    settle
    ann: link ada tom
    bo: link ann/tom ann/ada
    settle
    ann: crash saving 100
    ann: unlink ada tom
    ann: restart
    ann: set tom born 1901
    """
  with_tool(() => {
    expect run_command("run", input: input).stdout.ends_with(
      "ann crashed while saving, so the edit isn't confirmed.\nann#5 set ann/tom born 1901\n"
    )
  })
}

test "a separation withdraws each merge that would join the two, and leaves the rest" {
  input = """
    relatives ann
    ann: add a Ada
    ann: add b Ada
    ann: add c Ada
    ann: add a Adelaide
    ann: merge a b
    ann: merge b c
    ann: merge c a
    ann: set c name ""
    ann: separate a c
    ann: separate b c
    ann: separate a a
    ann: show
    ann: log
    """
  stdout = """
    ann#1 add ann/a Ada
    ann#2 add ann/b Ada
    ann#3 add ann/c Ada
    ann's copy refuses:
      There is already an entry ann/a.
    ann#4 merge ann/a ann/b
    ann#5 merge ann/b ann/c
    ann#6 merge ann/c ann/a
    ann#7 set ann/c name ''
    ann#8 separate ann/a ann/c, withdrawing ann#5, ann#6
    ann's copy refuses:
      ann/b and ann/c aren't merged.
    ann's copy refuses:
      That names ann/a twice.
    ann's tree, from 8 edits:
      Ada (ann/a = ann/b)
      Unnamed (ann/c)
    ann's log:
      ann#1 add ann/a Ada
      ann#2 add ann/b Ada
      ann#3 add ann/c Ada [name replaced by ann#7]
      ann#4 merge ann/a ann/b
      ann#5 merge ann/b ann/c [withdrawn by ann#8]
      ann#6 merge ann/c ann/a [withdrawn by ann#8]
      ann#7 set ann/c name ''
      ann#8 separate ann/a ann/c, withdrawing ann#5, ann#6

    """
  expect_output(input, stdout)
}
