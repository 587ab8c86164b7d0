import ./samples { concurrently, id }

test "a merge that's set aside, withdrawn or waiting brings no values with it" {
  history = each(
    concurrently([:link("a", "b")], [:merge("a", "b")]),
    concurrently([:link("a", "c"), :link("d", "b")], [:merge("c", "d"), :merge("b", "a")]),
    concurrently([:merge("a", "b"), :separate("a", "b", [id("ann", 1)])], []),
    concurrently([:merge("a", "x"), :merge("x", "b"), :set("x", "name", "X")], []),
  )
  expect of_person(history, "a", "name").map(value => value.text) == ["A"]
}
