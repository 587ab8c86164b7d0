import ./history { History }
import ./samples { after, concurrently, four_people, id }
import ./tree { Tree }

// What's wrong with showing the tree of one history for the edits of another.
fn flaw(held: History, shown_from: History) -> Text? {
  shown = Tree.of(shown_from)
  check_tree(held.edits, shown.people, shown.set_aside) catch found { return found.message }
  none
}

test "a tree that leaves out an edit, or shows one that isn't held, has a flaw" {
  (change, part) = each(
    (edits.Change.add("e", "E"), "people"),
    (:merge("a", "b"), "people"),
    (:set("a", "born", "1901"), "details"),
    (:set("a", "name", ""), "details"),
    (:link("a", "b"), "links"),
  )
  changed = after(four_people(), "ann", [change])
  expect flaw(changed, changed) is none
  expect flaw(changed, four_people()) == "doesn't show the {part} that its edits give"
  expect flaw(four_people(), changed) == "doesn't show the {part} that its edits give"
}

test "a separation that leaves a detail or a link with the wrong entry is a flaw" {
  merged = after(four_people(), "ann", [:merge("a", "b"), :set("a", "born", "1"), :link("a", "c")])
  separated = after(merged, "ann", [:separate("a", "b", [id("ann", 1)])])
  expect flaw(separated, separated) is none
  expect flaw(separated, merged) == "doesn't show the people that its edits give"
  expect flaw(separated, concurrently([:set("b", "born", "1")], [:link("a", "c")]))
    == "doesn't show the details that its edits give"
  expect flaw(separated, concurrently([:set("a", "born", "1")], [:link("b", "c")]))
    == "doesn't show the links that its edits give"
}

test "an edit that waits for an entry needn't be shown" {
  early = after(four_people(), "ann", [:link("e", "a"), :merge("a", "e"), :set("e", "born", "1")])
  expect flaw(early, early) is none
}

fn parent(from: Str, to: Str, source: EditId) -> Fact {
  Fact { from, bond: :parent_of, to, source }
}

fn same(from: Str, to: Str, source: EditId) -> Fact { Fact { from, bond: :same_as, to, source } }

test "a reason has to be a loop of the edit and earlier ones that are in effect" {
  held = after(four_people(), "ann", [
    :link("a", "b"),
    :link("b", "a"),
    :merge("c", "d"),
    :merge("d", "c"),
    :link("a", "b"),
  ])
  shown = Tree.of(held)
  expect flaw(held, held) is none

  down = parent("a", "b", id("ann", 1))
  up = parent("b", "a", id("ann", 2))
  bad_reasons: List<(Int, List<Fact>)> = [
    (2, []),
    (2, [up]),  // It doesn't come back.
    (2, [down, up]),  // It starts with another edit.
    (2, [up, parent("a", "b", id("ann", 3))]),  // That edit says something else.
    (2, [up, same("a", "b", id("ann", 1))]),  // That one is a link.
    (2, [up, parent("a", "b", id("ann", 5))]),  // That one ranks later.
    (5, [parent("a", "b", id("ann", 5)), up]),  // That one is set aside itself.
    (4, [same("d", "c", id("ann", 4)), same("c", "d", id("ann", 3))]),  // There's no link.
    (9, [up, down]),  // There's no such edit.
  ]
  (serial, ring) = each(bad_reasons)
  set_aside = shown.set_aside + [SetAside { id: id("ann", serial), ring }]
  expect check_tree(held.edits, shown.people, set_aside) fails without_loop(id("ann", serial))
}

test "the audit would notice a loop" {
  expect has_loop([[0]]) and has_loop([[1], [2], [0]]) and not has_loop([[1, 2], [2], []])
}

test "a loop is a flaw, even if the edits give it" {
  held = after(four_people(), "ann", [:link("a", "a")])
  var people = copy Tree.of(held).people
  people[0].parents.push(0)
  expect check_tree(held.edits, people, []) fails Flaw {
    message: "makes someone their own ancestor",
  }
}

test "a person who's listed twice is a flaw" {
  people = Tree.of(four_people()).people
  expect check_tree(four_people().edits, people + [people[0]], []) fails wrong("people")
}

test "a value stays out of sight only while the set that replaced it is on the same person" {
  held = after(four_people(), "ann", [:merge("b", "c"), :set("a", "name", "Ada")])
  people = Tree.of(held).people
  no_disputes = List.filled(people.size, List<Dispute>())
  replaced_by = Map.of([1, 2], serial => (id("gran", serial), List.filled(1, id("ann", 2))))
  expect check_values(held.edits, people, no_disputes, replaced_by) fails Flaw {
    message: "hides the value of gran#2, which nobody replaced",
  }
}
