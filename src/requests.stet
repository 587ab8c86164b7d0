// Turns what a relative asks for into an edit, going by what their own copy holds.
import graph { UnionFind }
import ./edits { Change, Edit, EditId, Entry, Relative }
import ./history { History }
import ./tree { Fact, Tree }

// An entry in a request stands for the whole person that it's part of, but the edit stays with that
// entry after a separation.
pub type Request =
  | add(tag: Text, name: Text)
  | set(entry: Entry, field: Text, value: Text)
  | link(parent: Entry, child: Entry)
  | unlink(parent: Entry, child: Entry)
  | merge(first: Entry, second: Entry)
  | separate(first: Entry, second: Entry)

pub type Refusal =
  | entry_exists(Entry)
  | unknown_entry(Entry)
  | same_entry(Entry)
  | not_linked(parent: Entry, child: Entry)
  | not_merged(first: Entry, second: Entry)
  | would_loop(ring: List<Fact>)

pub fn entry_name(author: Str, tag: Str) -> Entry { "{author}/{tag}" }

// Fails with a Refusal if the request makes no sense on this copy. That includes a link or a merge
// that would be set aside at once, since its author is still here to be told.
pub fn edit_for(history: History, author: Relative, request: Request) -> Edit {
  made = history.next_edit(author, change_for(history, author, request))
  if made.change is :link(_, _) | :merge(_, _) {
    var trial = history
    trial.add(made)
    if Tree.of(trial).set_aside.first_where(aside => aside.id == made.id) is some(aside) {
      fail Refusal.would_loop(aside.ring)
    }
  }

  made
}

fn change_for(history: History, author: Relative, request: Request) -> Change {
  match request {
    :add(tag, name) => {
      entry = entry_name(author, tag)
      if has_entry(history, entry) { fail Refusal.entry_exists(entry) }
      :add(entry, name)
    }
    :set(entry, field, value) => {
      check_known(history, [entry])
      :set(entry, field, value)
    }
    :link(parent, child) => {
      check_known(history, [parent, child])
      :link(parent, child)
    }
    :unlink(parent, child) => {
      check_known(history, [parent, child])
      links = links_between(history, parent, child)
      if links.is_empty() { fail Refusal.not_linked(parent, child) }
      :unlink(parent, child, links)
    }
    :merge(first, second) => {
      check_pair(history, first, second)
      :merge(first, second)
    }
    :separate(first, second) => {
      check_pair(history, first, second)
      merges = merges_between(history, first, second)
      if merges.is_empty() { fail Refusal.not_merged(first, second) }
      :separate(first, second, merges)
    }
  }
}

fn has_entry(history: History, entry: Str) -> Bool {
  history.edits.any(item => item.change is :add(added, _) and added == entry)
}

fn check_known(history: History, entries: [Str]) {
  for entry in entries {
    if not has_entry(history, entry) { fail Refusal.unknown_entry(entry) }
  }
}

fn check_pair(history: History, first: Str, second: Str) {
  check_known(history, [first, second])
  if first == second { fail Refusal.same_entry(first) }
}

// Every link from an entry of the one person to an entry of the other, even if it's set aside.
fn links_between(history: History, parent: Entry, child: Entry) -> List<EditId> {
  person_of = Tree.of(history).person_of
  history.standing().filter_map(item => {
    :link(from, to) = item.change else return none
    if person_of.get(from) == person_of[parent] and person_of.get(to) == person_of[child] {
      item.id
    } else {
      none
    }
  })
}

// Goes through the merges in order, and picks each one that would make the two entries one person.
// Those that aren't in effect come last. They count, or one could take effect and join the two
// again.
fn merges_between(history: History, first: Entry, second: Entry) -> List<EditId> {
  shown = Tree.of(history)
  idle = Set.of(shown.waiting + shown.set_aside.map(aside => aside.id))
  merges = history.standing().filter(item => item.change is :merge(_, _))

  var numbers = Map<Entry, Size>.of_pairs([(first, 0), (second, 1)])
  var people = UnionFind(), picked = List<EditId>()
  for item in merges.sorted_by(merge => idle.has(merge.id)) {
    :merge(a, b) = item.change else panic("only merges were kept")
    left = people.find(numbers.get_or_insert(a, numbers.size))
    right = people.find(numbers.get_or_insert(b, numbers.size))

    // A set's root is its lowest number, so `first` and `second` stay the roots of theirs.
    if (left, right) is (0, 1) | (1, 0) {
      picked.push(item.id)
    } else {
      _ = people.union(left, right)
    }
  }

  picked
}
