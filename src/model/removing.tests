// Compares which entries are gone, and which removals are canceled, with the model.
import ../disputes
import ../edits { Edit }
import ../history { History }
import ../report
import ../requests { Refusal, Request, edit_for }
import ../samples { history_of }
import ../tree { Tree }
import ./model { given_by, is_tied, model_of }
import ./tangles { all_entries, any_tidying, asking, pairs_shown, tangle }

test "every copy shows what it would without removals, but for the entries that are gone" (
  seed: Int,
) {
  tangled = tangle(seed, any_tidying)
  for history in tangled.histories() {
    gone = tangled.gone(history.edits)
    shown = Tree.of(history)
    unremoved = history_of(history.edits.filter(item => item.change is not :remove(_)))
    whole = Tree.of(unremoved)
    expect shown.person_of.keys() == whole.person_of.keys().filter(entry => not gone.has(entry))
    expect pairs_shown(shown).parent == pairs_shown(whole).parent
    expect shown.set_aside == whole.set_aside
    expect shown.waiting
      == model_of(
        history.edits.filter(item => not tangled.is_canceled(history.edits, item))
      ).waiting
    for entry, at in shown.person_of {
      expect shown.people[at].details == whole.person(entry)?.details
      expect disputes.of_people(history, shown)[at]
        == disputes.of_people(unremoved, whole)[whole.person_of[entry]]
    }

    for at, line in report.log_lines(history) {
      if given_by(history.edits[at]) is some(given) and gone.has(given.entry) {
        removals = history.edits.filter(item => item.change == :remove(given.entry))
        expect removals.last_where(item => not tangled.is_canceled(history.edits, item))
            is some(latest)
          and line.ends_with("[removed by {latest.id}]")
      } else {
        expect not line.contains("removed by")
      }
    }
  }
}

test "a removal is refused for the first reason that applies, or takes just its entry" (seed: Int) {
  tangled = tangle(seed, any_tidying)
  for history in tangled.histories() {
    gone = tangled.gone(history.edits)
    entries = model_of(history.edits).entries
    for entry in all_entries {
      if not entries.has(entry) {
        expect asking(history, :remove(entry)) fails Refusal.unknown_entry(entry)
      } else if gone.has(entry) {
        expect asking(history, :remove(entry)) fails Refusal.removed_entry(entry)
      } else if is_tied(history.edits, entry) {
        expect asking(history, :remove(entry)) fails Refusal.still_tied(entry)
      } else {
        expect Tree.of(asking(history, :remove(entry))).person_of.keys()
          == entries.filter(other => other != entry and not gone.has(other))
      }
    }
  }
}

test "every copy marks just the model's canceled removals, whichever edits it's missing" (
  seed: Int,
) {
  tangled = tangle(seed, any_tidying)
  for history in tangled.histories() {
    for at, line in report.log_lines(history) {
      expect line.contains("[canceled by") == tangled.is_canceled(history.edits, history.edits[at])
    }
  }
}

test "a separation takes no entry out of the tree, whatever removals were held back" (seed: Int) {
  for history in tangle(seed, any_tidying).histories() {
    before = Tree.of(history)
    for (a, b) in pairs_shown(before).same {
      if a != b {
        expect Tree.of(asking(history, :separate(a, b))).person_of.keys() == before.person_of.keys()
      }
    }
  }
}

// Each edit that Dee could make next by a request that names this entry first, other than `remove`.
fn next_edits(history: History, entry: Text) -> List<Edit> {
  var asked: List<Request> = [:add("x", "x"), :set(entry, "name", "x"), :set(entry, "born", "")]
  for text in ["", "1", "2", "x", "y"] {
    asked.extend([:choose(entry, "name", text), :choose(entry, "born", text)])
  }

  for other in all_entries {
    asked.extend([:link(entry, other), :merge(entry, other)])
    asked.extend([:unlink(entry, other), :separate(entry, other)])
  }

  asked.filter_map(request => some(edit_for(history, "dee", request)) catch _ { none })
}

test "no request but remove takes an entry out of its author's tree" (seed: Int) {
  history = tangle(seed, any_tidying).history_for(seed)
  before = Tree.of(history).person_of.keys()
  for made in all_entries.flat_map(entry => next_edits(history, entry)) {
    after = Tree.of(history_of(history.edits + [made])).person_of
    expect before.filter(entry => not after.has(entry)) == []
  }
}

test "a confirmation ends with just the removals that its edit canceled, in order" (seed: Int) {
  history = tangle(seed, any_tidying).history_for(seed)
  old_log = report.log_lines(history)
  for made in all_entries.flat_map(entry => next_edits(history, entry)) {
    after = history_of(history.edits + [made])
    new_log = report.log_lines(after)
    var expected = List<Text>()
    for at, item in history.edits {
      if new_log[at].contains("[canceled by") and not old_log[at].contains("[canceled by") {
        expected.push("  Now canceled: {report.edit_text(item)}")
      }
    }

    told = report.confirmation_lines(after, made)
    expect told.last_items(expected.size) == expected
    expect told.count(line => line.contains("Now canceled")) == expected.size
  }
}
