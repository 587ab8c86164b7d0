// What an unlink or a separation does to the edits that it doesn't withdraw.
part proofs/undo

import ./edits { Edit, EditId, Entry }
import ./history { History, is_ranked }
import ./meaning { accounts_for, has_to_wait, has_unique_ids, is_added }
import ./removal { has_tie }
import ./requests { Request, edit_for }
import ./standing { standing_in }
import ./tree { Tree }

// A link or a merge that went from set aside to in effect, or the other way.
pub data Reversal { item: Edit, is_now_set_aside: Bool }

spec fn sets_aside(shown: Tree, id: EditId) -> Bool {
  any aside in shown.set_aside { aside.id == id }
}

spec fn is_reversal(was: Tree, now: Tree, item: Edit, is_now_set_aside: Bool) -> Bool {
  if is_now_set_aside {
    was.in_effect.has(item) and sets_aside(now, item.id)
  } else {
    sets_aside(was, item.id) and now.in_effect.has(item)
  }
}

// Whether `after` has one more edit, which withdraws links or merges and nothing else.
spec fn is_undo(before: [Edit], after: [Edit]) -> Bool {
  after.last() is some(undo)
    and after == before + [undo]
    and not undo.change.withdraws().is_empty()
    and every item in after {
      if undo.change.withdraws().has(item.id) { item.change is :link(_, _) | :merge(_, _) }
    }
}

// Compares a copy's histories from just before and after an undo.
pub fn reversals(before: History, after: History) -> List<Reversal> {
  claim is_ranked(result.map(reversal => reversal.item))
  claim if is_undo(before.edits, after.edits)
      and has_unique_ids(after.edits)
      and Tree.of(before) returns was
      and Tree.of(after) returns now {
    every reversal: Reversal {
      result.has(reversal) == is_reversal(was, now, reversal.item, reversal.is_now_set_aside)
    }
  }

  proof {
    if Tree.of(before) returns was and Tree.of(after) returns now {
      reversals_are_differences(before.edits, after.edits, was, now)
    }
  }

  was_aside = set_aside_ids(before)
  is_aside = set_aside_ids(after)
  changed = standing.of(after).filter(item => was_aside.has(item.id) != is_aside.has(item.id))
  found = changed.map(item => Reversal { item, is_now_set_aside: is_aside.has(item.id) })
  prove every reversal: Reversal {
    found.has(reversal)
      == (changed.has(reversal.item)
        and reversal.is_now_set_aside == is_aside.has(reversal.item.id))
  }

  prove if is_undo(before.edits, after.edits)
      and has_unique_ids(after.edits)
      and Tree.of(before) returns was
      and Tree.of(after) returns now {
    every reversal: Reversal {
      found.has(reversal) == is_reversal(was, now, reversal.item, reversal.is_now_set_aside)
    }
  }

  found
}

// The claim on `reversals` covers every edit that `unlink` or `separate` makes.
pub proof fn undo_requests_make_undos(before: History, request: Request, made: Edit) {
  require request is :unlink(_, _) | :separate(_, _), has_unique_ids(before.edits)
  require edit_for(before, made.id.author, request) returns answer and answer == made
  claim is_undo(before.edits, before.edits + [made]) and has_unique_ids(before.edits + [made])

  if request is :unlink(parent, child) {
    requests.unlink_withdraws_named_links(before, made.id.author, parent, child)
  }

  // Each id that it withdraws is that of a link or a merge, and no other edit has the same one.
  prove has_unique_ids(before.edits + [made])
  prove every id in made.change.withdraws() {
    any item in before.edits { item.id == id and item.change is :link(_, _) | :merge(_, _) }
  }
}

fn set_aside_ids(history: History) -> Set<EditId> {
  claim if Tree.of(history) returns shown {
    every id: EditId { result.has(id) == sets_aside(shown, id) }
  }

  Set.of(tree.idle_edits(history).set_aside.map(aside => aside.id))
}
