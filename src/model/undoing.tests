// Compares what `unlink` and `separate` withdraw, and what they report, with the model.
import random
import ../edits { Edit }
import ../report
import ../requests { Refusal, Request, edit_for }
import ../session { Session }
import ../tree { Tree }
import ./model { model_of }
import ./tangles { all_entries, any_request, asking, pairs_shown, pick, relatives, tags, tangle }

test "an unlink withdraws every link from the parent to the child, and no other" (seed: Int) {
  history = tangle(seed, any_request).everything
  model = model_of(history.edits)
  same = model.pairs().same
  live = history.edits.filter(item => model.in_effect.has(item) or model.set_aside.has(item.id))
  for a in all_entries {
    for b in all_entries {
      links = if same.has((a, b)) {
        live.filter(item => item.change == :link(a, b))
      } else {
        live.filter(
          item => item.change is :link(from, to) and same.has((from, a)) and same.has((to, b))
        )
      }

      if links.is_empty() {
        expect edit_for(history, "dee", :unlink(a, b)) fails Refusal.not_linked(a, b)
      } else {
        expect edit_for(history, "dee", :unlink(a, b)).change
          == :unlink(a, b, links.map(item => item.id))
      }
    }
  }
}

test "any two entries of a person can be separated" (seed: Int) {
  for history in tangle(seed, any_request).histories() {
    for (a, b) in pairs_shown(Tree.of(history)).same {
      if a < b {
        expect not pairs_shown(Tree.of(asking(history, :separate(a, b)))).same.has((a, b))
      }
    }
  }
}

test "merging two people and separating them leaves everyone as they were" (seed: Int) {
  history = tangle(seed, any_request).everything
  before = Tree.of(history)
  for a in all_entries {
    for b in all_entries {
      if before.person_of[a] >= before.person_of[b] { continue }
      merged = asking(history, :merge(a, b)) catch :would_loop(_) { continue }
      expect Tree.of(merged).people.size == before.people.size - 1
      expect Tree.of(asking(merged, :separate(a, b))).people == before.people
    }
  }
}

// Three relatives who have twice made clashing edits, and then exchanged them.
fn tangled_session(seed: Int) -> Session {
  var session = Session(seed), rng = random.new(seed)
  _ = session.run(:relatives(relatives))
  for name in relatives {
    for tag in tags { _ = session.run(:act(name, :ask(:add(tag, tag)))) }
  }

  _ = session.run(:settle)
  for _ in 0..2 {
    for _ in 0..15 {
      _ = session.run(:act(pick(edit rng, relatives), :ask(any_request(edit rng))))
    }

    _ = session.run(:settle)
  }

  session
}

fn held_by_ann(session: Session) -> List<Edit> {
  world = session.simulator else panic("the relatives have been named")
  held = world.history("ann") else panic("Ann's copy is running")
  held.edits
}

// What Ann is told below the confirmation of each undo that she could make next, with what the
// model says that it did to her other edits.
fn told_and_expected(seed: Int) -> List<(List<Text>, List<Text>)> {
  start = tangled_session(seed)
  held = held_by_ann(start)
  before = model_of(held)
  var answers = List<(List<Text>, List<Text>)>()
  for a in all_entries {
    for b in all_entries {
      for request in [Request.unlink(a, b), :separate(a, b)] {
        var session = copy start
        lines = session.run(:act("ann", :ask(request)))
        if held_by_ann(session) == held { continue }

        after = model_of(held_by_ann(session))
        var expected = List<Text>()
        for item in held.sorted_by(each => (each.time, each.id.author[..])) {
          if before.set_aside.has(item.id) and after.in_effect.has(item) {
            expected.push("  Now in effect: {report.edit_text(item)}")
          }

          if before.in_effect.has(item) and after.set_aside.has(item.id) {
            expected.push("  Now set aside: {report.edit_text(item)}")
          }
        }

        answers.push((copy lines[1..], expected))
      }
    }
  }

  answers
}

test "an undo tells its author just what it brought back or pushed aside, in order" (seed: Int) {
  for (told, expected) in told_and_expected(seed) { expect told == expected }
}

test "the generated undos bring edits back, push them aside, or do neither" {
  answers = [0, 1, 2, 3, 4, 5].flat_map(seed => told_and_expected(seed))
  expect answers.any(((_, expected)) => expected.is_empty())
  for kind in ["Now in effect", "Now set aside"] {
    expect answers.any(((_, expected)) => expected.any(line => line.contains(kind)))
  }
}
