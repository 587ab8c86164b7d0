// Puts a tree, a history, a new edit and a refusal into words. Each result is a list of lines.
import shlex
import ./canceling
import ./disputes
import ./edits { Edit, EditId, Entry, name_field }
import ./history { History }
import ./remarks { Remarks }
import ./removal
import ./requests { Refusal }
import ./tree { Fact, Person, Tree }
import ./undo

pub fn indented(lines: [Text]) -> List<Text> { lines.map(line => "  {line}") }

// The people, and then each edit that's set aside, held back or waiting, with the reason.
pub fn tree_lines(history: History) -> List<Text> {
  shown = Tree.of(history)
  by_id = edits_by_id(history)
  var lines = people_lines(history, shown)
  lines.append(set_aside_lines(history, shown, by_id))
  lines.append(held_back_lines(history, by_id))
  lines.append(shown.waiting.map(id => "Waiting for an entry to arrive: {edit_text(by_id[id])}"))
  lines
}

fn edits_by_id(history: History) -> Map<EditId, Edit> {
  Map.of(history.edits, item => (item.id, item))
}

fn people_lines(history: History, shown: Tree) -> List<Text> {
  var children = List.filled(shown.people.size, List<Size>())
  for child, person in shown.people {
    for parent in person.parents { children[parent].push(child) }
  }

  disputed = disputes.of_people(history, shown)
  var lines = List<Text>()
  for at, person in shown.people {
    lines.push(title(person))
    for field, detail in person.details {
      if field != name_field and not detail.value.is_empty() {
        lines.push("  {field}: {detail.value}")
      }
    }

    for dispute in disputed[at] {
      texts = Set.of(dispute.open.map(detail => detail.value))
      lines.push("  Disputed {dispute.field}: {texts.map(text => shlex.quote(text)).join(" or ")}")
    }

    for parent in person.parents { lines.push("  parent: {title(shown.people[parent])}") }
    for child in children[at] { lines.push("  child: {title(shown.people[child])}") }
  }

  lines
}

fn set_aside_lines(history: History, shown: Tree, by_id: Map<EditId, Edit>) -> List<Text> {
  labels = entry_labels(history)
  var lines = List<Text>()
  for aside in shown.set_aside {
    lines.push("Set aside: {edit_text(by_id[aside.id])}")
    lines.append(indented(loop_lines(labels, aside.ring)))
  }

  lines
}

fn held_back_lines(history: History, by_id: Map<EditId, Edit>) -> List<Text> {
  fates = removal.fates(history)
  var lines = List<Text>()
  for item in removal.of_entries(history, _ => true) {
    if item.change is :remove(entry) and fates[entry] is :held_back(keeper) {
      lines.push("Held back: {edit_text(item)}")
      lines.push("  It would take away {edit_text(by_id[keeper])}")
    }
  }

  lines
}

fn label(name: Str, entries: Str) -> Text {
  "{if name.is_empty() { "Unnamed" } else { name }} ({entries})"
}

fn title(person: Person) -> Text { label(person.name(), person.entries.join(" = ")) }

// A reason calls each entry by its own name, since a merged person's would hide what was merged.
fn entry_labels(history: History) -> Map<Entry, Text> {
  var labels = Map<Entry, Text>()
  for item in history.edits {
    if item.change.assignment() is some(given) and given.field == name_field {
      labels[given.entry] = label(given.value, given.entry)
    }
  }

  labels
}

fn loop_lines(labels: Map<Entry, Text>, ring: [Fact]) -> List<Text> {
  var lines: List<Text> = ["It would make {labels[ring[0].from]} their own ancestor:"]
  for at, fact in ring {
    relation = match fact.bond {
      :parent_of => "a parent of"
      :same_as => "the same person as"
    }

    source = if at == 0 { "this edit" } else { fact.source.text() }
    lines.push("  {labels[fact.from]} is {relation} {labels[fact.to]}, by {source}")
  }

  lines
}

// Everyone's disputes, or just those of one entry's person, each with the edits of its open values.
// Fails with a Refusal if the copy lacks that entry, or it was removed.
pub fn dispute_lines(history: History, only: Entry?) -> List<Text> {
  if only is some(entry) { requests.check_known(history, [entry]) }

  shown = Tree.of(history)
  by_id = edits_by_id(history)
  var lines = List<Text>()
  for at, of_person in disputes.of_people(history, shown) {
    if only is some(entry) and shown.person_of[entry] != at { continue }
    for dispute in of_person {
      lines.push("{dispute.field} of {title(shown.people[at])}")
      for detail in dispute.open { lines.push("  {edit_text(by_id[detail.source])}") }
    }
  }

  if lines.is_empty() { ["None."] } else { lines }
}

// Every edit in order of rank, with what became of any that has no effect.
pub fn log_lines(history: History) -> List<Text> {
  found = Remarks.of(history)
  var lines = List<Text>()
  for at, item in history.edits {
    text = edit_text(item)
    lines.push(if found.on(at, item) is some(remark) { "{text} [{remark}]" } else { text })
  }

  lines
}

// `history` is that of the copy that has just made the edit.
pub fn confirmation_lines(history: History, made: Edit) -> List<Text> {
  var effects = List<Text>()
  if not made.change.withdraws().is_empty() {
    for reversal in undo.reversals(history.before(made), history) {
      state = if reversal.is_now_set_aside { "set aside" } else { "in effect" }
      effects.push("Now {state}: {edit_text(reversal.item)}")
    }
  }

  for item in canceling.canceled_by(history, made) {
    effects.push("Now canceled: {edit_text(item)}")
  }

  [edit_text(made)] + indented(effects)
}

pub fn edit_text(item: Edit) -> Text { "{item.id} {change_text(item)}" }

fn change_text(item: Edit) -> Text {
  match item.change {
    :add(entry, name) => shlex.join(["add", entry, name])
    :set(entry, field, value) =>
      shlex.join([if item.is_choice { "choose" } else { "set" }, entry, field, value])
    :link(parent, child) => shlex.join(["link", parent, child])
    :merge(first, second) => shlex.join(["merge", first, second])
    :unlink(parent, child, links) => shlex.join(["unlink", parent, child]) + withdrawing(links)
    :separate(first, second, merges) =>
      shlex.join(["separate", first, second]) + withdrawing(merges)
    :remove(entry) => shlex.join(["remove", entry])
  }
}

fn withdrawing(targets: [EditId]) -> Text {
  ", withdrawing {targets.map(id => id.text()).join(", ")}"
}

// `history` is that of the copy that refused.
pub fn refusal_lines(history: History, refusal: Refusal) -> List<Text> {
  match refusal {
    :entry_exists(entry) => ["There is already an entry {entry}."]
    :unknown_entry(entry) => ["This copy has no entry {entry}."]
    :removed_entry(entry) => ["{entry} was removed."]
    :still_tied(entry) => ["{entry} still has a link or a merge."]
    :same_entry(entry) => ["That names {entry} twice."]
    :unnamed_detail => ["A detail needs a name."]
    :detail_like_link(field) => ["A detail can't be called {field}. Use link."]
    :not_disputed(entry, field) => ["{entry} has no dispute over {field}."]
    :not_a_disputed_value => ["That isn't one of the disputed values."]
    :not_linked(parent, child) => ["{parent} isn't linked as a parent of {child}."]
    :not_merged(first, second) => ["{first} and {second} aren't merged."]
    :would_loop(ring) => loop_lines(entry_labels(history), ring)
  }
}
