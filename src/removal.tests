import ./edits { Change }
import ./samples { after, combined, concurrently, four_people, history_of, id }
import ./tree { Tree }

fn entries_of(history: History) -> List<Entry> { Tree.of(history).person_of.keys() }

test "a removal takes its entry out of the tree, and leaves nothing waiting" {
  sets = List.filled_by(each(0, 1, 9), at => Change.set("b", "note {at % 2}", "{at}"))
  history = concurrently(sets + [:remove("b")], [])
  expect entries_of(history) == ["a", "c", "d"] and Tree.of(history).waiting.is_empty()
}

test "a value, a link or a merge that the remover hadn't seen keeps the whole entry" {
  change = each(
    Change.set("a", "born", "1901"),
    :set("a", "name", ""),
    :link("a", "b"),
    :link("b", "a"),
    :link("a", "a"),
    :link("a", "x"),
    :merge("a", "b"),
    :merge("b", "a"),
  )
  unseen = after(four_people(), "bo", [change])
  history = combined(unseen, after(four_people(), each("ann", "cy"), [:remove("a")]))
  expect fates(history)["a"] == :held_back(id("bo", 1))
  expect Tree.of(history).people == Tree.of(unseen).people
}

test "a removal takes effect if the link or the merge was withdrawn meanwhile" {
  (tie, undo) = each(
    (Change.link("a", "b"), Change.unlink("a", "b", [id("bo", 1)])),
    (:merge("a", "b"), :separate("a", "b", [id("bo", 1)])),
  )
  expect Tree.of(concurrently([:remove("a")], [tie, undo])).people
    == Tree.of(concurrently([:remove("a")], [])).people
}

test "two removals suffice if each value was seen by one of them" {
  history =
    concurrently([:set("a", "born", "1"), :remove("a")], [:set("a", "born", "2"), :remove("a")])
  expect fates(history)["a"] == :removed(id("bo", 2))
}

test "a late value doesn't bring an entry back if the remover had its correction" {
  (field, fate) = each(("born", Fate.removed(id("ann", 1))), ("died", :held_back(id("bo", 1))))
  by_bo = after(four_people(), "bo", [:set("a", "born", "1"), :set("a", field, "2")])
  gappy = history_of(by_bo.edits.filter(item => item.id != id("bo", 1)))
  expect fates(combined(after(gappy, "ann", [:remove("a")]), by_bo))["a"] == fate
}

test "a removal that arrives before its entry waits for it" {
  whole = concurrently([:set("a", "born", "1"), :remove("a")], [])
  early = history_of(whole.edits[1..])
  expect fates(early)["a"] == :waiting
  expect Tree.of(early).waiting == [id("ann", 1), id("ann", 2)]
}
