import ./samples { after, concurrently, four_people, id }

fn Tree.detail_of(self, entry: Str, field: Str) -> Text {
  (@person(entry) else panic("no such entry")).detail(field)
}

// The first entry of each parent.
fn Tree.parents_of(self, entry: Str) -> List<Text> {
  (@person(entry) else panic("no such entry")).parents.map(parent => @people[parent].entries[0])
}

test "the later value wins, and between edits of the same time, that of the later author" {
  tree = Tree.of(
    concurrently(
      [:set("a", "born", "1901"), :set("a", "died", "1970"), :set("a", "home", "York")],
      [:set("a", "born", "1902"), :set("a", "home", "Leeds")],
    )
  )
  expect tree.detail_of("a", "born") == "1902"
  expect tree.detail_of("a", "died") == "1970"
  expect tree.detail_of("a", "home") == "York"
}

test "a merged person has the details and links of both entries" {
  tree = Tree.of(
    concurrently(
      [:set("a", "born", "1901"), :link("c", "a"), :merge("a", "b")],
      [:set("b", "died", "1970"), :link("b", "d")],
    )
  )
  expect tree.people.map(person => person.entries) == [["a", "b"], ["c"], ["d"]]
  expect tree.detail_of("b", "born") == "1901" and tree.detail_of("a", "died") == "1970"
  expect tree.parents_of("b") == ["c"] and tree.parents_of("d") == ["a"]
}

test "of two links that close a loop, the later is set aside, with the reason" {
  tree = Tree.of(concurrently([:link("a", "b")], [:link("b", "a")]))
  expect tree.parents_of("b") == ["a"] and tree.parents_of("a").is_empty()
  expect tree.set_aside == [
    SetAside {
      id: id("bo", 1),
      ring: [
        Fact { from: "b", bond: :parent_of, to: "a", source: id("bo", 1) },
        Fact { from: "a", bond: :parent_of, to: "b", source: id("ann", 1) },
      ],
    },
  ]
}

test "of two merges that close a loop, the later is set aside" {
  tree =
    Tree.of(concurrently([:link("a", "b"), :merge("b", "c")], [:link("c", "d"), :merge("d", "a")]))
  expect tree.people.map(person => person.entries) == [["a"], ["b", "c"], ["d"]]
  expect tree.set_aside.map(aside => aside.id) == [id("bo", 2)]
}

test "an edit waits until the entries that it names have arrived" {
  early =
    after(four_people(), "ann", [:link("e", "a"), :set("e", "born", "1850"), :merge("b", "e")])
  expect Tree.of(early).waiting == [id("ann", 1), id("ann", 2), id("ann", 3)]
  expect Tree.of(early).people == Tree.of(four_people()).people

  tree = Tree.of(after(early, "bo", [:add("e", "E")]))
  expect tree.waiting.is_empty()
  expect tree.parents_of("a") == ["b"] and tree.detail_of("b", "born") == "1850"
}

test "separated entries have their own details and links, and the changes that named them" {
  merged = concurrently(
    [:set("a", "born", "1901"), :link("c", "a"), :merge("a", "b"), :set("a", "home", "York")],
    [:set("b", "born", "1902"), :link("b", "d")],
  )
  expect Tree.of(merged).detail_of("a", "born") == "1902"

  tree = Tree.of(after(merged, "bo", [:separate("a", "b", [id("ann", 3)])]))
  expect tree.detail_of("a", "born") == "1901" and tree.detail_of("b", "born") == "1902"
  expect tree.detail_of("a", "home") == "York" and tree.detail_of("b", "home") == ""
  expect tree.parents_of("a") == ["c"] and tree.parents_of("b").is_empty()
  expect tree.parents_of("d") == ["b"]
}

test "a separation gives back a link that the merge had set aside" {
  merged = concurrently([:merge("a", "b")], [:link("a", "b")])
  expect Tree.of(merged).set_aside.map(aside => aside.id) == [id("bo", 1)]

  tree = Tree.of(after(merged, "ann", [:separate("a", "b", [id("ann", 1)])]))
  expect tree.set_aside.is_empty() and tree.parents_of("b") == ["a"]
}

test "a link that has been removed sets nothing aside" {
  tree =
    Tree.of(concurrently([:link("a", "b"), :unlink("a", "b", [id("ann", 1)])], [:link("b", "a")]))
  expect tree.set_aside.is_empty()
  expect tree.parents_of("a") == ["b"] and tree.parents_of("b").is_empty()
}

test "a separation leaves a merge that its author hadn't seen" {
  tree = Tree.of(
    concurrently([:merge("a", "b"), :separate("a", "b", [id("ann", 1)])], [:merge("b", "a")])
  )
  expect tree.people[0].entries == ["a", "b"]
}
