import ./samples { concurrently, four_people, id }

fn asked(history: History, request: Request) -> Change { edit_for(history, "cy", request).change }

test "an entry is named after the relative who adds it, once" {
  var history = History()
  history.add(edit_for(history, "ann", :add("tom", "Tom")))
  expect edit_for(history, "bo", :add("tom", "Tom")).change == :add("bo/tom", "Tom")
  expect edit_for(history, "ann", :add("tom", "Tim")) fails :entry_exists("ann/tom")
}

test "a request can only name entries that this copy has" {
  request: Request = each(
    Request.set("x", "born", "1901"),
    :choose("x", "name", "A"),
    :link("x", "a"),
    :link("a", "x"),
    :unlink("a", "x"),
    :merge("x", "a"),
    :separate("a", "x"),
    :remove("x"),
  )
  expect asked(four_people(), request) fails :unknown_entry("x")
}

test "a loop that the copy can see is refused" {
  history = concurrently([:link("a", "b")], [])
  expect asked(
    history,
    each(Request.link("b", "a"), :link("a", "a"), :merge("a", "b")),
  ) fails :would_loop(_)
}

test "there has to be something to merge or to undo" {
  history = concurrently([:link("a", "b")], [:merge("c", "d")])
  expect asked(history, each(Request.merge("c", "c"), :separate("c", "c"))) fails :same_entry("c")
  expect asked(history, :unlink("b", "a")) fails :not_linked("b", "a")
  expect asked(history, :separate("a", "c")) fails :not_merged("a", "c")
}

test "an unlink withdraws every link between the two people" {
  history = concurrently([:link("a", "b"), :link("a", "d")], [:link("a", "c"), :merge("b", "c")])
  expect asked(history, :unlink("a", "b")) == :unlink("a", "b", [id("ann", 1), id("bo", 1)])
}

test "an unlink covers each of the parent's entries, and a separation doesn't bring the links back" {
  var history =
    concurrently([:link("a", "c"), :merge("a", "b")], [:link("b", "c"), :link("d", "c")])
  expect asked(history, :unlink("a", "c")) == :unlink("a", "c", [id("ann", 1), id("bo", 1)])

  for request in [Request.unlink("a", "c"), :separate("a", "b")] {
    history.add(edit_for(history, "cy", request))
  }

  expect Tree.of(history).people == Tree.of(concurrently([], [:link("d", "c")])).people
}

test "a link or a merge that's set aside can be withdrawn" {
  history = concurrently([:link("a", "b")], [:link("b", "a"), :merge("a", "b")])
  expect asked(history, :unlink("b", "a")) == :unlink("b", "a", [id("bo", 1)])
  expect asked(history, :separate("a", "b")) == :separate("a", "b", [id("bo", 2)])
}

test "a separation withdraws the merge that joined the two, and any that would join them again" {
  chain = concurrently([:merge("a", "b"), :merge("b", "c")], [])
  expect asked(chain, :separate("a", "b")) == :separate("a", "b", [id("ann", 1)])
  expect asked(chain, :separate("a", "c")) == :separate("a", "c", [id("ann", 2)])

  twice = concurrently([:merge("a", "b")], [:merge("b", "a")])
  expect asked(twice, :separate("a", "b")) == :separate("a", "b", [id("ann", 1), id("bo", 1)])
}

test "a separation spares a merge that's in effect, at the cost of one that isn't" {
  // The chain from b to c is b = a, a = d, d = c, and its middle merge is set aside.
  history = concurrently(
    [:link("a", "d"), :set("a", "born", "1901"), :merge("c", "d")],
    [:set("b", "born", "1902"), :merge("a", "d"), :merge("a", "b")],
  )
  expect Tree.of(history).set_aside.map(aside => aside.id) == [id("bo", 2)]
  expect asked(history, :separate("b", "c")) == :separate("b", "c", [id("bo", 2)])
}

test "a separation spares a merge that's in effect, at the cost of one that's waiting" {
  history = concurrently([:merge("a", "x"), :merge("x", "b"), :merge("b", "c")], [])
  expect asked(history, :separate("a", "c")) == :separate("a", "c", [id("ann", 2)])
}

test "an unlink within one person leaves the opposite link for a separation to give back" {
  history = concurrently([:merge("a", "b")], [:link("a", "b")])
  expect asked(history, :unlink("b", "a")) fails :not_linked("b", "a")
  expect asked(history, :unlink("a", "a")) fails :not_linked("a", "a")
  expect asked(history, :unlink("a", "b")) == :unlink("a", "b", [id("bo", 1)])
}

test "a link or a merge that's set aside or waiting stops a removal" {
  history = concurrently([each(Change.link("a", "a"), :link("x", "a"), :merge("a", "x"))], [])
  expect asked(history, :remove("a")) fails :still_tied("a")
  expect asked(history, :remove("b")) == :remove("b")
}

test "an entry whose removal is held back can be changed, and removed again" {
  var history = concurrently([:remove("a")], [:set("a", "born", "1901")])
  for request in [Request.set("a", "died", "1980"), :remove("a")] {
    history.add(edit_for(history, "cy", request))
  }

  expect asked(history, :remove("a")) fails :removed_entry("a")
}
