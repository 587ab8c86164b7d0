import ./requests { edit_for }
import ./samples { after, concurrently, four_people, id }

fn eventful_history() -> History {
  merged = concurrently(
    [:link("a", "b"), :merge("b", "c"), :set("a", "born", "1901"), :link("d", "a")],
    [:set("a", "born", "about 1900"), :set("d", "name", ""), :link("c", "a"), :link("e", "d")],
  )
  after(merged, "ann", [:unlink("d", "a", [id("ann", 4)])])
}

test "a tree lists its people, and says why each edit is left out" {
  expect tree_lines(eventful_history()).join("\n") == """
    A (a)
      born: 1901
      Disputed born: 'about 1900' or 1901
      child: C (b = c)
    C (b = c)
      Disputed name: B or C
      parent: A (a)
    Unnamed (d)
    Set aside: bo#3 link c a
      It would make C (c) their own ancestor:
        C (c) is a parent of A (a), by this edit
        A (a) is a parent of B (b), by ann#1
        B (b) is the same person as C (c), by ann#2
    Waiting for an entry to arrive: bo#4 link e d
    """
}

test "the log keeps every edit, and says what became of it" {
  expect log_lines(eventful_history()).join("\n") == """
    gran#1 add a A
    gran#2 add b B [name disputed by gran#3]
    gran#3 add c C
    gran#4 add d D [name replaced by bo#2]
    ann#1 link a b
    bo#1 set a born 'about 1900' [born disputed by ann#3]
    ann#2 merge b c
    bo#2 set d name ''
    ann#3 set a born 1901
    bo#3 link c a [set aside: it would close a loop with ann#1, ann#2]
    ann#4 link d a [withdrawn by ann#5]
    bo#4 link e d [waiting for an entry to arrive]
    ann#5 unlink d a, withdrawing ann#4
    """
}

test "an erased detail isn't shown, and hides a merged entry's older value until a separation" {
  erased = after(History(), "ann", [
    :add("a", "A"),
    :add("b", "B"),
    :set("a", "born", "1901"),
    :set("b", "born", ""),
  ])
  apart: List<Text> = ["A (a)", "  born: 1901", "B (b)"]
  expect tree_lines(erased) == apart

  merged = after(erased, "ann", [:merge("a", "b")])
  expect tree_lines(merged)
    == ["B (a = b)", "  Disputed name: A or B", "  Disputed born: 1901 or ''"]
  expect tree_lines(after(merged, "ann", [:separate("a", "b", [id("ann", 5)])])) == apart
}

// The words that `show` puts before a link, read off a tree that has links and no details.
fn link_words() -> List<Text> {
  tree_lines(concurrently([:link("a", "b")], []))
    .filter(line => line.starts_with(" "))
    .map(line => copy line.trim().cut(':').0)
}

test "a detail is refused just when it would be shown like a link, or with no name" (
  extra: Text,
  value: Text,
) {
  taken = link_words() + [""]
  for word in taken {
    for field in [word, word + extra, extra + word, word.upper_ascii(), "{word} "] {
      if taken.has(field) {
        expect edit_for(four_people(), "ann", :set("a", field, value)) fails _
      } else {
        expect edit_for(four_people(), "ann", :set("a", field, value)).change
          == :set("a", field, value)
      }
    }
  }
}

test "an undo lists links and merges in order of rank, with the two kinds mixed" {
  merged = concurrently(
    [:link("c", "a"), :link("d", "b"), :merge("a", "b"), :merge("c", "d")],
    [:set("a", "born", "1901"), :set("b", "born", "1902"), :link("b", "c"), :link("b", "a")],
  )
  made = edit_for(merged, "ann", :separate("a", "b"))
  expect confirmation_lines(after(merged, "ann", [made.change]), made).join("\n") == """
    ann#5 separate a b, withdrawing ann#3
      Now in effect: bo#3 link b c
      Now set aside: ann#4 merge c d
      Now in effect: bo#4 link b a
    """
}

test "a disputed value is quoted as it is in the log" (text: Text) {
  history = concurrently([:set("a", "born", text)], [:set("a", "born", "{text}x")])
  quoted =
    history.edits.last_items(2).map(item => copy edit_text(item).cut_text(" born ").1 else "")
  expect tree_lines(history)[2] == "  Disputed born: {quoted.join(" or ")}"
}

test "disputes are listed in the order of the tree, or for just one person" {
  history = eventful_history()
  of_a: List<Text> = ["born of A (a)", "  bo#1 set a born 'about 1900'", "  ann#3 set a born 1901"]
  of_b: List<Text> = ["name of C (b = c)", "  gran#2 add b B", "  gran#3 add c C"]
  expect dispute_lines(history, none) == of_a + of_b
  expect dispute_lines(history, "a") == of_a
  expect dispute_lines(history, Text(each("b", "c"))) == of_b
  expect dispute_lines(history, "d") == ["None."]
  expect dispute_lines(history, "e") fails Refusal.unknown_entry("e")
}
