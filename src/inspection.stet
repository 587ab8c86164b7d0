// Checks one tree against the edits that it was made from, and fails with a Flaw if they disagree.
// It calls none of the code that builds a tree, so that a slip there can't hide itself here.
import graph { Graph, UnionFind }
import ./disputes { Dispute }
import ./edits { Edit, EditId, Entry }
import ./tree { Detail, Fact, Person, SetAside }

// This completes a sentence that begins "Ann's tree".
pub data Flaw { message: Text }

// `held` is in order of rank. It has no removals, since no story makes one.
pub fn check_tree(held: [Edit], people: [Person], set_aside: [SetAside]) {
  if has_loop(people.map(person => person.parents)) {
    fail Flaw { message: "makes someone their own ancestor" }
  }

  var numbers = Map<Entry, Size>(), withdrawn = Set<EditId>()
  for item in held {
    if item.change is :add(entry, _) { _ = numbers.get_or_insert(entry, numbers.size) }
    if item.change is :unlink(_, _, ids) | :separate(_, _, ids) { withdrawn.extend(ids) }
  }

  var reasons = Map.of(set_aside, aside => (aside.id, aside.ring))
  var in_effect = Map<EditId, Edit>()
  for item in held {
    is_ready = match item.change {
      :link(a, b) | :merge(a, b) => numbers.has(a) and numbers.has(b)
      :add(entry, _) | :set(entry, _, _) => numbers.has(entry)
      :unlink(_, _, _) | :separate(_, _, _) | :remove(_) => false
    }

    if not is_ready or withdrawn.has(item.id) { continue }
    if reasons.swap_remove(item.id) is some(ring) {
      if not is_real_loop(ring, item, in_effect) { fail without_loop(item.id) }
    } else {
      in_effect[item.id] = item
    }
  }

  if reasons.keys().first() is some(id) { fail without_loop(id) }
  check_people(in_effect.values(), numbers, people)
}

// This uses the library's search, so that it shares nothing with the code that keeps loops out.
fn has_loop(parents: [List<Size>]) -> Bool {
  var edges = List<(Int, Int)>()
  for child, of_child in parents {
    for parent in of_child { edges.push((parent, child)) }
  }

  ancestry = Graph.from_edges(parents.size, edges) else panic("each parent is one of the people")
  ancestry.cycles().any(cycle => cycle is not none)
}

fn without_loop(id: EditId) -> Flaw { Flaw { message: "sets {id} aside without a real loop" } }

// Whether the ring starts with the edit, and comes back by earlier ones through at least one link.
fn is_real_loop(ring: [Fact], item: Edit, earlier: Map<EditId, Edit>) -> Bool {
  if not ring.any(fact => fact.bond == :parent_of) or not says(item, ring[0]) { return false }
  for at, fact in ring {
    if fact.to != ring[(at + 1) % ring.size].from { return false }
  }

  ring[1..].all(fact => earlier.get(fact.source) is some(source) and says(source, fact))
}

fn says(item: Edit, fact: Fact) -> Bool {
  item.id == fact.source and match item.change {
    :link(a, b) => fact.bond == :parent_of and fact.from == a and fact.to == b
    :merge(a, b) =>
      fact.bond == :same_as and (fact.from == a and fact.to == b or fact.from == b and fact.to == a)
    else => false
  }
}

// Each person has to be the entries that the merges join, with just those entries' details and
// links. So a separated entry that lacks one of its own, or keeps one of the other's, is a flaw.
fn check_people(in_effect: [Edit], numbers: Map<Entry, Size>, people: [Person]) {
  var groups = UnionFind()
  for item in in_effect {
    if item.change is :merge(a, b) { _ = groups.union(numbers[a], numbers[b]) }
  }

  // A person is known here by the lowest number among their entries.
  roots = groups.labels(numbers.size)
  var members = Map<Size, Set<Entry>>()
  for entry, number in numbers { members.get_or_insert(roots[number], Set()).add(entry) }

  var details = Map<(Size, Text), Text>(), links = Set<(Size, Size)>()
  for item in in_effect {
    match item.change {
      :add(entry, name) => details[(roots[numbers[entry]], "name")] = name
      :set(entry, field, value) => details[(roots[numbers[entry]], field)] = value
      :link(parent, child) => links.add((roots[numbers[parent]], roots[numbers[child]]))
      else => {}
    }
  }

  shown_roots = people.map(person => {
    number = numbers.get(person.entries.first() else fail wrong("people"))
    roots[number else fail wrong("people")]
  })

  var shown_members = Map<Size, Set<Entry>>()
  var shown_details = Map<(Size, Text), Text>(), shown_links = Set<(Size, Size)>()
  for at, person in people {
    root = shown_roots[at]
    shown_members[root] = Set.of(person.entries)
    for field, detail in person.details { shown_details[(root, field)] = detail.value }
    for parent in person.parents { shown_links.add((shown_roots[parent], root)) }
  }

  if people.size != members.size or shown_members != members { fail wrong("people") }
  if shown_details != details { fail wrong("details") }
  if shown_links != links { fail wrong("links") }
}

fn wrong(part: Str) -> Flaw {
  Flaw { message: "doesn't show the {part} that its edits give" }
}

data Given { id: EditId, person: Size, field: Text, value: Text }

// What each add and set gives to a person, unless it's waiting for its entry.
fn values_of(held: [Edit], people: [Person]) -> List<Given> {
  var person_of = Map<Entry, Size>()
  for at, person in people {
    for entry in person.entries { person_of[entry] = at }
  }

  held.filter_map(item => match item.change {
    :add(entry, value) => Given {
      id: item.id,
      person: try person_of.get(entry),
      field: "name",
      value,
    }
    :set(entry, field, value) => Given {
      id: item.id,
      person: try person_of.get(entry),
      field,
      value,
    }
    else => none
  })
}

// The earlier values that a copy has for the same person and detail as this set.
pub fn values_before(held: [Edit], people: [Person], set: EditId) -> List<EditId> {
  all = values_of(held, people)
  at = all.find_where(given => given.id == set) else return []
  all[..at]
    .filter(given => given.person == all[at].person and given.field == all[at].field)
    .map(given => given.id)
}

// Each value has to be shown, listed in a dispute, or replaced by a set on the same person.
// `replaced_by` has, for each value, the sets whose authors were seen to have it for that person.
pub fn check_values(
  held: [Edit],
  people: [Person],
  disputes: [List<Dispute>],
  replaced_by: Map<EditId, List<EditId>>,
) {
  all = values_of(held, people)
  owners = Map.of(all, given => (given.id, given.person))
  for given in all {
    is_shown = people[given.person].details.get(given.field)?.value == given.value
    is_listed = disputes[given.person].any(dispute => {
      dispute.field == given.field
        and dispute.open.has(Detail { value: given.value, source: given.id })
    })

    is_replaced =
      replaced_by.get(given.id) is some(sets) and sets.any(set => owners.get(set) == given.person)
    if not (is_shown or is_listed or is_replaced) {
      fail Flaw { message: "hides the value of {given.id}, which nobody replaced" }
    }
  }
}
