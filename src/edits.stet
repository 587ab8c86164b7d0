// What a relative can do to the tree. An edit never changes once it's made, and is never deleted.
import bytes { Bytes }

// The name of a relative, which is also the name of their copy.
pub type Relative = Text

// Names a record of a person, as in "ann/tom". It begins with the relative who added it, so two
// copies never choose the same name.
pub type Entry = Text

// Each relative numbers their own edits 1, 2, 3 and so on.
pub type Serial = Int where it >= 1
pub data EditId { author: Relative, serial: Serial }

pub EditId is Bytes

pub EditId is Shown {
  fn text(self) -> Text { "{@author}#{@serial}" }
}

pub type Change =
  | add(entry: Entry, name: Text)
  | set(entry: Entry, field: Text, value: Text)  // An empty value erases the detail.
  | link(parent: Entry, child: Entry)
  | merge(first: Entry, second: Entry)
  | unlink(parent: Entry, child: Entry, links: List<EditId>)
  | separate(first: Entry, second: Entry, merges: List<EditId>)
  | remove(entry: Entry)

// The edits that an unlink or a separation withdraws. It lists them, so that it can't withdraw one
// that its author hadn't seen. Its two entries are only there to describe it.
pub fn Change.withdraws(self) -> [EditId] {
  match self {
    :unlink(_, _, targets) | :separate(_, _, targets) => targets
    :add(_, _) | :set(_, _, _) | :link(_, _) | :merge(_, _) | :remove(_) => []
  }
}

// Whether every entry that the change needs passes the test.
pub fn Change.names_only(self, is_known: fn(Entry) -> Bool) -> Bool {
  match self {
    :add(_, _) | :unlink(_, _, _) | :separate(_, _, _) => true
    :set(entry, _, _) | :remove(entry) => is_known(entry)
    :link(a, b) | :merge(a, b) => is_known(a) and is_known(b)
  }
}

// The entries that the change is about.
pub fn Change.subjects(self) -> List<Str> {
  match self {
    :add(entry, _) | :set(entry, _, _) | :remove(entry) => [entry]
    :link(a, b) | :merge(a, b) => [a, b]
    :unlink(_, _, _) | :separate(_, _, _) => []
  }
}

// A name is a detail like any other, apart from being given when an entry is added.
pub const name_field = "name"

pub data Assignment { entry: Str, field: Str, value: Str }

// The detail that the change gives to an entry, if it gives one.
pub fn Change.assignment(self) -> Assignment? {
  match self {
    :add(entry, name) => Assignment { entry, field: name_field, value: name }
    :set(entry, field, value) => Assignment { entry, field, value }
    :link(_, _) | :merge(_, _) | :unlink(_, _, _) | :separate(_, _, _) | :remove(_) => none
  }
}

// An edit can override earlier ones that its author had, in two ways that have nothing else in
// common: it replaces values, and it cancels removals. Read them by `Edit.replaces_value` and
// `Edit.cancels`. They're saved as one flat record, which has to keep its size, since
// `crash saving` keeps a share of a save's bytes.
pub data Overrides {
  // The values that a set or a removal replaces. Listing them all would make each correction longer
  // than the last, so most are given by `up_to`.
  entries: List<Entry> = [],  // The values were on these entries.
  up_to: List<EditId> = [],   // The author had each of these edits, and all with lower numbers.
  others: List<EditId> = [],  // The values that `up_to` leaves out.

  // The removals that a set, an unlink or a separation cancels.
  removals: List<EditId> = [],
}

pub fn Overrides.has_value(self, entry: Str, id: EditId) -> Bool {
  (@up_to.any(last => last.author == id.author and id.serial <= last.serial) or @others.has(id))
    and @entries.any(each => each == entry)
}

pub data Edit {
  id: EditId,
  time: Int,  // A Lamport clock: it's above the time of every edit that the author held.
  change: Change,
  overrides: Frozen<Overrides>? = none,  // This is none if it replaces and cancels nothing.
  is_choice: Bool = false,  // A `choose` makes a set, which differs only in how it's printed.
}

pub Edit is Bytes { overrides as "replaces" }

// Whether this edit replaces the value that another gave to an entry. Ask a set only about values
// of its own detail.
pub fn Edit.replaces_value(self, entry: Str, id: EditId) -> Bool {
  @overrides is some(record) and record.has_value(entry, id)
}

// The removals that the edit cancels. It lists them, so that it can't cancel one that its author
// hadn't seen.
pub fn Edit.cancels(self) -> [EditId] {
  record = @overrides else return []
  match @change {
    :set(_, _, _) | :unlink(_, _, _) => record.removals
    :separate(_, _, _) => record.removals_of_separation()
    :add(_, _) | :link(_, _) | :merge(_, _) | :remove(_) => []
  }
}

// Old journals are from when only separations canceled removals, and they list those in `others`.
// A separation replaces no values, so it has no other use for that field.
fn Overrides.removals_of_separation(self) -> [EditId] {
  if @removals.is_empty() { @others } else { @removals }
}

// Orders all edits in the same way on every copy, with no need for real clocks.
pub fn ranks_before(a: Edit, b: Edit) -> Bool {
  (a.time, a.id.author[..], a.id.serial) < (b.time, b.id.author[..], b.id.serial)
}
