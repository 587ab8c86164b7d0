// Which removals an edit cancels. A set cancels those of its entry, which is how a family calls one
// off. An unlink or a separation cancels them too, since a removal that a link or a merge holds
// back would otherwise take its entry once that's withdrawn.
import ./edits { Change, Edit, EditId, Entry }
import ./history { History, is_ranked }
import ./removal

pub spec fn is_canceled(all: [Edit], item: Edit) -> Bool {
  item.change is :remove(_) and any other in all { other.cancels().has(item.id) }
}

// Whether making the change shows that its author means to keep the entry.
pub spec fn keeps(held: [Edit], change: Change, entry: Entry) -> Bool {
  match change {
    :set(named, _, _) => entry == named
    :separate(first, second, _) => entry == first or entry == second
    :unlink(_, _, links) => any item in held {
      links.has(item.id) and item.change is :link(a, b) and (a == entry or b == entry)
    }
    else => false
  }
}

// Whether these are the ids of just those removals that aren't yet canceled, of the entries that
// the change keeps.
pub spec fn are_canceled_by(held: [Edit], ids: [EditId], change: Change) -> Bool {
  every id: EditId {
    ids.has(id) == any item in held {
      item.id == id
        and item.change is :remove(entry)
        and keeps(held, change, entry)
        and not is_canceled(held, item)
    }
  }
}

// The removals that a change cancels, if it's made on this copy.
pub fn removals_to_cancel(history: History, change: Change) -> List<EditId> {
  claim are_canceled_by(history.edits, result, change)

  found = match change {
    :set(named, _, _) => removal.of_entries(history, entry => entry == named)
    :separate(first, second, _) =>
      removal.of_entries(history, entry => entry == first or entry == second)
    :unlink(_, _, ids) => {
      links = history.edits.filter(item => ids.has(item.id))
      removal.of_entries(history, entry => {
        links.any(item => item.change is :link(a, b) and (a == entry or b == entry))
      })
    }
    :add(_, _) | :link(_, _) | :merge(_, _) | :remove(_) => []
  }

  found.map(item => item.id)
}

// For each removal that has been canceled, an edit that canceled it.
pub fn cancellations(history: History) -> Map<EditId, EditId> {
  claim every id: EditId {
    result.has(id) == any item in history.edits { item.cancels().has(id) }
  }

  var found = Map<EditId, EditId>()
  for at, item in history.edits {
    for index, target in item.cancels() {
      invariant every id: EditId {
        found.has(id)
          == (item.cancels()[..index].has(id)
            or any done in history.edits[..at] { done.cancels().has(id) })
      }

      found[target] = item.id
    }
  }

  found
}

// The removals that one edit cancels, in order of rank.
pub fn canceled_by(history: History, made: Edit) -> List<Edit> {
  claim is_ranked(result)
  claim every item: Edit {
    result.has(item) == (history.edits.has(item) and is_canceled([made], item))
  }

  if made.cancels().is_empty() { return [] }
  history.edits.filter(item => item.change is :remove(_) and made.cancels().has(item.id))
}
