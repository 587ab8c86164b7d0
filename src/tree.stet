// The tree that a history shows. It's worked out afresh from the edits in order of rank, so it
// depends on nothing else.
import ./edits { Edit, EditId, Entry, name_field }
import ./history { History }
import ./lineage { Bond, Lineage, Step, nobody_is_own_ancestor }

pub data Detail { value: Text, source: EditId }

// One entry, or several that are merged. `parents` has positions in the tree's list of people.
pub data Person { entries: List<Entry>, details: Map<Text, Detail>, parents: List<Size> }

// What a link or a merge says about two entries.
pub data Fact { from: Entry, bond: Bond, to: Entry, source: EditId }

// A link or a merge that isn't in effect. `ring` is the loop that it would close, which begins with
// its own fact.
pub data SetAside { id: EditId, ring: List<Fact> }

pub type Tree {
  pub readonly people: List<Person>,
  pub readonly person_of: Map<Entry, Size>,
  pub readonly set_aside: List<SetAside>,
  pub readonly waiting: List<EditId>,  // These name an entry that hasn't arrived yet.
}
  claim nobody_is_own_ancestor(@people.map(person => person.parents))

pub fn Tree.of(history: History) -> Tree { build(history.standing()) }

// Copies that hold the same edits show the same tree, set aside the same edits and give the same
// reasons.
pub proof fn same_edits_show_same_tree(a: History, b: History) {
  require every item in a.edits { b.edits.has(item) }
  require every item in b.edits { a.edits.has(item) }
  claim identical(Tree.of(a), Tree.of(b))

  history.arrival_order_is_forgotten(a, b)
}

// After a separation, the tree is just what it would be if the merges that it withdraws had never
// been made, whatever other edits rank before, between or after them.
pub proof fn separation_undoes_merges(separated: History, never_merged: History, separation: Edit) {
  require separated.edits.has(separation), separation.change is :separate(_, _, _)
  require not separation.change.withdraws().is_empty()
  require every item in separated.edits {
    if separation.change.withdraws().has(item.id) { item.change is :merge(_, _) }
  }

  require never_merged.edits == separated.edits.filter(
    item => item != separation and not separation.change.withdraws().has(item.id)
  )
  claim if Tree.of(separated) returns after and Tree.of(never_merged) returns before {
    identical(after, before)
  }

  history.withdrawn_edits_leave_no_trace(separated.edits, never_merged.edits, separation)
}

fn build(ranked: [Edit]) -> Tree {
  numbers = number_entries(ranked)
  entries = numbers.keys()
  var graph = Lineage(entries.size), set_aside = List<SetAside>(), waiting = List<EditId>()

  // The earlier edit goes in first, so it's always the later one that's set aside.
  for cause, item in ranked {
    if not item.change.names_only(entry => numbers.has(entry)) {
      waiting.push(item.id)
    } else if tie_of(item, cause, numbers) is some(tie) and graph.add(tie) is some(ring) {
      set_aside.push(SetAside {
        id: item.id,
        ring: ring.map(step => fact_of(step, entries, ranked)),
      })
    }
  }

  kinship = graph.kinship()
  var person_of = Map<Entry, Size>()
  var members = List.filled(kinship.parents.size, List<Entry>())
  for number, entry in entries {
    person_of[entry] = kinship.person_of[number]
    members[kinship.person_of[number]].push(entry)
  }

  details = latest_details(ranked, person_of, members.size)
  people = List.filled_by(members.size, at => Person {
    entries: members[at],
    details: details[at],
    parents: kinship.parents[at],
  })

  // This carries the graph's claim that there's no loop over to the tree.
  prove people.map(person => person.parents) == kinship.parents
  Tree { people, person_of, set_aside, waiting }
}

fn number_entries(ranked: [Edit]) -> Map<Entry, Size> {
  var numbers = Map<Entry, Size>()
  for item in ranked {
    if item.change is :add(entry, _) and not numbers.has(entry) { numbers[entry] = numbers.size }
  }

  numbers
}

fn tie_of(item: Edit, cause: Size, numbers: Map<Entry, Size>) -> Step? {
  match item.change {
    :link(parent, child) => Step {
      from: numbers[parent],
      to: numbers[child],
      bond: :parent_of,
      cause,
    }
    :merge(first, second) => Step {
      from: numbers[first],
      to: numbers[second],
      bond: :same_as,
      cause,
    }
    :add(_, _) | :set(_, _, _) | :unlink(_, _, _) | :separate(_, _, _) => none
  }
}

fn fact_of(step: Step, entries: [Entry], ranked: [Edit]) -> Fact {
  Fact {
    from: entries[step.from],
    bond: step.bond,
    to: entries[step.to],
    source: ranked[step.cause].id,
  }
}

// For each field, a person shows the last value that was given to any of their entries.
fn latest_details(
  ranked: [Edit],
  person_of: Map<Entry, Size>,
  person_count: Size,
) -> List<Map<Text, Detail>> {
  var details = List.filled(person_count, Map<Text, Detail>())
  for item in ranked {
    if item.change.assignment() is some(given) and person_of.get(given.entry) is some(person) {
      details[person][given.field] = Detail { value: given.value, source: item.id }
    }
  }

  details
}

// Returns the person that an entry belongs to, or none if it hasn't arrived.
pub fn Tree.person(self, entry: Str) -> read Person? { @people[try @person_of.get(entry)] }

// A detail that was never given, or was erased, is empty.
pub fn Person.detail(self, field: Str) -> Str {
  detail = @details.get(field) else return ""
  detail.value
}

pub fn Person.name(self) -> Str { @detail(name_field) }
