// What a relative can do to the tree. An edit never changes once it's made, and is never deleted.

// The name of a relative, which is also the name of their copy.
pub type Relative = Text

// Names a record of a person, as in "ann/tom". It begins with the relative who added it, so two
// copies never choose the same name.
pub type Entry = Text

// Each relative numbers their own edits 1, 2, 3 and so on.
pub data EditId { author: Relative, serial: Int }

pub EditId is Shown {
  fn text(self) -> Text { "{@author}#{@serial}" }
}

pub type Change =
  | add(entry: Entry, name: Text)
  | set(entry: Entry, field: Text, value: Text)  // An empty value erases the detail.
  | link(parent: Entry, child: Entry)
  | merge(first: Entry, second: Entry)

// `time` is a Lamport clock: it's above the time of every edit that the author held.
pub data Edit { id: EditId, time: Int, change: Change }

// Orders all edits in the same way on every copy, with no need for real clocks.
pub fn ranks_before(a: Edit, b: Edit) -> Bool {
  (a.time, a.id.author[..], a.id.serial) < (b.time, b.id.author[..], b.id.serial)
}
