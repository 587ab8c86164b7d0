// What `log` says has become of an edit. Several things can be true of one, and it says just one.
import ./canceling
import ./disputes
import ./edits { Edit, EditId, Entry }
import ./history { History }
import ./removal { Fate }
import ./standing
import ./tree { Fact, Tree }

// All that could be said of one history's edits.
pub type Remarks {
  loops: Map<EditId, List<Fact>>,
  waiting: Set<EditId>,
  withdrawn_by: Map<EditId, EditId>,
  canceled_by: Map<EditId, EditId>,
  fates: Map<Entry, Fate>,
  disputed_by: Map<EditId, EditId>,
  replaced_by: List<EditId?>,  // By each edit's position in the history.
}

pub fn Remarks.of(history: History) -> Remarks {
  shown = Tree.of(history)
  Remarks {
    loops: Map.of(shown.set_aside, aside => (aside.id, aside.ring)),
    waiting: Set.of(shown.waiting),
    withdrawn_by: standing.withdrawals(history),
    canceled_by: canceling.cancellations(history),
    fates: removal.fates(history),
    disputed_by: winners(history, shown),
    replaced_by: disputes.replacements(history, shown),
  }
}

// For each disputed value that differs from the one that's shown, the edit that gave that one.
fn winners(history: History, shown: Tree) -> Map<EditId, EditId> {
  var found = Map<EditId, EditId>()
  for at, of_person in disputes.of_people(history, shown) {
    for dispute in of_person {
      winner = shown.people[at].details[dispute.field]
      for detail in dispute.open {
        if detail.value != winner.value { found[detail.source] = winner.source }
      }
    }
  }

  found
}

// The remark on the edit at this position in the history. The first that applies is the one given.
pub fn Remarks.on(self, at: Size, item: Edit) -> Text? {
  if @loops.get(item.id) is some(ring) {
    others = ring[1..].map(fact => fact.source.text())
    return "set aside: it would close a loop with {others.join(", ")}"
  }

  if @waiting.has(item.id) { return "waiting for an entry to arrive" }
  if @withdrawn_by.get(item.id) is some(undo) { return "withdrawn by {undo}" }

  // A canceled removal counts for nothing, so it isn't held back along with its entry's others.
  if @canceled_by.get(item.id) is some(canceler) { return "canceled by {canceler}" }
  if item.change is :remove(entry) and @fates.get(entry) is some(:held_back(keeper)) {
    return "held back by {keeper}"
  }

  // Every value of an entry that's gone is marked as removed, even one that had been replaced.
  given = try item.change.assignment()
  if @fates.get(given.entry) is some(:removed(latest)) { return "removed by {latest}" }
  if @disputed_by.get(item.id) is some(winner) { return "{given.field} disputed by {winner}" }
  if @replaced_by[at] is some(latest) { return "{given.field} replaced by {latest}" }
  none
}
