// What an unlink or a separation does to the edits that it doesn't withdraw.
import ./edits { Edit, EditId }
import ./history { History }
import ./tree { Tree }

// A link or a merge that went from set aside to in effect, or the other way.
pub data Reversal { item: Edit, is_now_set_aside: Bool }

// Compares a copy's histories from just before and after an undo. The result is in order of rank.
pub fn reversals(before: History, after: History) -> List<Reversal> {
  was_aside = set_aside_ids(before)
  is_aside = set_aside_ids(after)
  after.standing()
    .filter(item => was_aside.has(item.id) != is_aside.has(item.id))
    .map(item => Reversal { item, is_now_set_aside: is_aside.has(item.id) })
}

fn set_aside_ids(history: History) -> Set<EditId> {
  Set.of(Tree.of(history).set_aside.map(aside => aside.id))
}
