// Which entries have been removed. A removal gives way to what its author didn't know of, since no
// link or merge may be dropped unless it closes a loop, and no value unless someone replaced it.
import ./edits { Edit, EditId, Entry, ranks_before }
import ./history { History }

// What has come of an entry's removals.
pub type Fate =
  | waiting                // The entry hasn't arrived.
  | held_back(by: EditId)  // This is the latest edit that keeps the entry.
  | removed(by: EditId)    // This is the latest removal.

// For each removal that has been canceled, a separation that canceled it.
pub fn cancellations(history: History) -> Map<EditId, EditId> {
  var found = Map<EditId, EditId>()
  for item in history.edits {
    for target in item.cancels() { found[target] = item.id }
  }

  found
}

// The removals that haven't been canceled, of the entries that pass the test.
pub fn of_entries(history: History, is_wanted: fn(Str) -> Bool) -> List<Edit> {
  all = history.edits.filter(item => item.change is :remove(entry) and is_wanted(entry))
  if all.is_empty() { return [] }
  canceled = cancellations(history)
  all.filter(item => not canceled.has(item.id))
}

// The fate of each entry that has a removal that hasn't been canceled.
pub fn fates(history: History) -> Map<Entry, Fate> {
  var named = Map<Entry, List<Edit>>()
  for item in of_entries(history, _ => true) {
    if item.change is :remove(entry) { named[entry] = [] }
  }

  if named.is_empty() { return Map() }

  for item in history.edits {
    for entry in item.change.subjects() {
      if edit named.get(entry) is some(own) { own.push(item) }
    }
  }

  withdrawals = history.withdrawals()
  canceled = cancellations(history)
  var found = Map<Entry, Fate>()
  for entry, own in named { found[entry] = fate_of(own, withdrawals, canceled) }
  found
}

// Whether one entry is gone. This is quicker than finding the fates of all.
pub fn is_removed(history: History, entry: Str) -> Bool {
  if of_entries(history, named => named == entry).is_empty() { return false }
  own = history.edits.filter(item => item.change.subjects().has(entry))
  fate_of(own, history.withdrawals(), cancellations(history)) is :removed(_)
}

// `about` has the edits that are about one entry, in order of rank, and one of them removes it.
fn fate_of(about: [Edit], withdrawals: Map<EditId, EditId>, canceled: Map<EditId, EditId>) -> Fate {
  own = about.filter(item => not (item.change is :remove(_) and canceled.has(item.id)))
  if not own.any(item => item.change is :add(_, _)) { return :waiting }

  keeper = own.last_where(item => match item.change {
    :link(_, _) | :merge(_, _) => not withdrawals.has(item.id)
    // This looks from the end, where the removal usually is.
    :add(_, _) | :set(_, _, _) => own.last_where(later => replaces(later, item)) is none
    :unlink(_, _, _) | :separate(_, _, _) | :remove(_) => false
  })

  if keeper is some(item) { return :held_back(item.id) }
  latest = own.last_where(item => item.change is :remove(_)) else panic("the entry has a removal")
  :removed(latest.id)
}

// Whether an edit replaces the value that an earlier one gave to the same entry.
fn replaces(later: Edit, item: Edit) -> Bool {
  item.change.assignment() is some(given)
    and (later.change is :remove(_) or later.change is :set(_, field, _) and field == given.field)
    and ranks_before(item, later)
    and later.has_seen(given.entry, item.id)
}
