// Compares what a set replaces, the disputes that are left, and `choose` with the model.
import ../disputes
import ../edits { Edit }
import ../history { History }
import ../report
import ../requests { Refusal, Request, edit_for }
import ../tree { Tree }
import ./model { given_by, model_of, remark_on }
import ./tangles { any_quarrel, asking, tangle }

test "a set replaces the values that its author had for that person, and no others" (seed: Int) {
  tangled = tangle(seed, any_quarrel)
  replacements = tangled.replacements()
  all_edits = tangled.everything.edits
  for item in all_edits {
    for given in all_edits.filter_map(other => given_by(other)) {
      expect (given_by(item)?.field == given.field and item.replaces_value(given.entry, given.id))
        == replacements.has((item.id, given.id))
    }
  }
}

test "every copy has the model's disputes, whichever edits it's missing" (seed: Int) {
  tangled = tangle(seed, any_quarrel)
  replacements = tangled.replacements()
  for history in tangled.histories() {
    shown = Tree.of(history)
    found = disputes.of_people(history, shown)
    model = model_of(history.edits)
    pairs = model.pairs()
    log = report.log_lines(history)
    var disputed_count = 0
    for at, person in shown.people {
      expected = model.disputes(pairs, replacements, person.entries[0])
      expect found[at].map(dispute => (dispute.field, dispute.open.map(detail => detail.source)))
        == expected.map(((field, open)) => (field, open.map(given => given.id)))
      for (field, open) in expected {
        latest = open[open.size - 1]
        for given in open.filter(each => each.text != latest.text) {
          remark = "[{field} disputed by {latest.id}]"
          expect log.any(line => line.starts_with("{given.id} ") and line.ends_with(remark))
          disputed_count += 1
        }
      }
    }

    expect log.count(line => line.contains(" disputed by ")) == disputed_count
  }
}

test "every copy's log says what the model does of each value" (seed: Int) {
  tangled = tangle(seed, any_quarrel)
  replacements = tangled.replacements()
  for history in tangled.histories() {
    model = model_of(history.edits)
    pairs = model.pairs()
    for at, line in report.log_lines(history) {
      item = history.edits[at]
      if given_by(item) is some(given) and model.in_effect.has(item) {
        all = model.values(pairs, given.entry, given.field)
        expect line == report.edit_text(item) + remark_on(given, all, replacements)
      } else {
        expect not line.contains("replaced by")
      }
    }
  }
}

fn has_dispute(history: History, entry: Str, field: Str) -> Bool {
  shown = Tree.of(history)
  disputes.of_people(history, shown)[shown.person_of[entry]].any(dispute => dispute.field == field)
}

test "a choice is a set on the latest entry that has that open value, or is refused" (seed: Int) {
  tangled = tangle(seed, any_quarrel)
  replacements = tangled.replacements()
  history = tangled.history_for(seed)
  model = model_of(history.edits)
  pairs = model.pairs()
  for entry in model.entries {
    found = Map.of_pairs(model.disputes(pairs, replacements, entry))
    for field in ["name", "born"] {
      for text in ["", "1", "2", "x"] {
        request = Request.choose(entry, field, text)
        if not found.has(field) {
          expect edit_for(history, "dee", request) fails Refusal.not_disputed(entry, field)
        } else if found[field].last_where(given => given.text == text) is some(given) {
          as_set = edit_for(history, "dee", :set(given.entry, field, text))
          expect edit_for(history, "dee", request) == Edit { ..as_set, is_choice: true }
          expect not has_dispute(asking(history, request), entry, field)
        } else {
          expect edit_for(history, "dee", request) fails Refusal.not_a_disputed_value
        }
      }
    }
  }
}
