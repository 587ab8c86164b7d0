// Which of a history's edits still stand, once withdrawals and removals have had their effect.
part proofs/standing

import ./canceling { is_canceled }
import ./edits { Edit, EditId, Entry }
import ./history { History, is_ranked }
import ./removal { is_gone }

pub spec fn stands(all: [Edit], item: Edit) -> Bool {
  item.change.withdraws().is_empty()
    and every other in all { not other.change.withdraws().has(item.id) }
    and not is_canceled(all, item)
    and not (item.change is :add(entry, _) | :set(entry, _, _) | :remove(entry)
      and is_gone(all, entry))
}

pub spec fn standing_in(all: [Edit]) -> [Edit] { all.filter(item => stands(all, item)) }

// The edits that are left once the withdrawals and their targets have canceled out, and the
// entries that were removed have taken their values with them. A canceled removal goes too.
pub fn of(history: History) -> List<read Edit> {
  claim result == standing_in(history.edits)
  claim is_ranked(result)

  withdrawn = withdrawals(history)
  canceled = canceling.cancellations(history)
  fates = removal.fates(history)
  var found = List<read Edit>()
  for at, item in history.edits {
    invariant found == history.edits[..at].filter(done => stands(history.edits, done))

    is_standing = item.change.withdraws().is_empty()
      and not withdrawn.has(item.id)
      and not (item.change is :remove(_) and canceled.has(item.id))
      and not (item.change is :add(entry, _) | :set(entry, _, _) | :remove(entry)
        and fates.get(entry) is some(:removed(_)))
    if is_standing { found.push(item) }
  }

  found
}

// For each edit that has been withdrawn, an unlink or a separation that withdrew it.
pub fn withdrawals(history: History) -> Map<EditId, EditId> {
  claim every id: EditId {
    result.has(id) == any item in history.edits { item.change.withdraws().has(id) }
  }

  var found = Map<EditId, EditId>()
  for at, item in history.edits {
    for index, target in item.change.withdraws() {
      invariant every id: EditId {
        found.has(id)
          == (item.change.withdraws()[..index].has(id)
            or any done in history.edits[..at] { done.change.withdraws().has(id) })
      }

      found[target] = item.id
    }
  }

  found
}

// Whether an edit is neither the undo, nor one that it withdraws or cancels.
pub spec fn is_spared(undo: Edit, item: Edit) -> Bool {
  item != undo
    and not undo.change.withdraws().has(item.id)
    and not (item.change is :remove(_) and undo.cancels().has(item.id))
}
