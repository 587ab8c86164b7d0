// Compares people, details, links and loops with the model's.
import ../edits { Change, Edit }
import ../report
import ../requests { Request, edit_for }
import ../tree { Fact, Tree }
import ./model { model_of, pairs_from }
import ./tangles { all_entries, any_request, pairs_shown, tangle }

test "the tree agrees with the model" (seed: Int) {
  for history in tangle(seed, any_request).histories() {
    shown = Tree.of(history)
    model = model_of(history.edits)
    pairs = model.pairs()
    expect pairs_shown(shown) == pairs
    expect shown.set_aside.map(aside => aside.id) == model.set_aside
    expect shown.waiting == model.waiting
    for entry in model.entries {
      person = shown.person(entry) else panic("{entry} is missing")
      expect person.entries.has(entry)
      for field in ["name", "born"] {
        expect person.detail(field) == model.detail(pairs, entry, field)
      }
    }
  }
}

test "show prints the model's people, details, disputes and links, and no others" (seed: Int) {
  tangled = tangle(seed, any_request)
  history = tangled.everything
  model = model_of(history.edits)
  lines = report.tree_lines(history)
  var printed = List<(Text, Text)>(), title = ""
  for line in lines {
    if line.starts_with("Set aside: ") { break }
    if not line.starts_with(" ") { title = line }
    printed.push((title, line))
  }

  expect printed.sorted() == model.printed(tangled.replacements()).sorted()
  headings = lines.filter(line => line.starts_with("Set aside: "))
  expect headings.size == model.set_aside.size
  for at, id in model.set_aside { expect headings[at].starts_with("Set aside: {id} ") }
}

fn is_stated_by(fact: Fact, item: Edit) -> Bool {
  item.id == fact.source and match fact.bond {
    :parent_of => item.change == :link(fact.from, fact.to)
    :same_as =>
      item.change == :merge(fact.from, fact.to) or item.change == :merge(fact.to, fact.from)
  }
}

test "each reason is a real loop, of the edit itself and edits that are in effect" (seed: Int) {
  history = tangle(seed, any_request).everything
  in_effect = model_of(history.edits).in_effect
  for aside in Tree.of(history).set_aside {
    ring = aside.ring
    expect ring[0].source == aside.id and history.edits.any(item => is_stated_by(ring[0], item))
    expect ring[1..].all(fact => in_effect.any(item => is_stated_by(fact, item)))
    expect ring.any(fact => fact.bond == :parent_of)
    for at, fact in ring { expect fact.to == ring[(at + 1) % ring.size].from }
  }
}

test "a link or a merge is refused just when it would close a loop" (seed: Int) {
  history = tangle(seed, any_request).everything
  model = model_of(history.edits)
  a = all_entries[seed.floor_mod(all_entries.size)]
  for b in all_entries.filter(entry => entry != a) {
    for (request, change) in [
      (Request.link(a, b), Change.link(a, b)),
      (:merge(a, b), :merge(a, b)),
    ] {
      made = history.next_edit("dee", change)
      if pairs_from(model.entries, model.in_effect + [made]).has_loop() {
        expect edit_for(history, "dee", request) fails :would_loop(_)
      } else {
        expect edit_for(history, "dee", request) == made
      }
    }
  }
}
