// The tree that a history shows. It's worked out afresh from the edits in order of rank, so it
// depends on nothing else.
part proofs/tree

import ./edits { Edit, EditId, Entry, name_field }
import ./history { History, is_ranked }
import ./lineage {
  Bond, Kinship, Lineage, Step, cuts_no_merge, holds, is_kinship_of, nobody_is_own_ancestor,
}
import ./meaning {
  accounts_for, are_joined, explains, has_to_wait, is_added, is_real_loop, last_given,
  shows_details, shows_entries, shows_links, shows_merges, states,
}
import ./standing { is_spared, standing_in }

pub data Detail { value: Text, source: EditId }

// One entry, or several that are merged. `parents` has positions in the tree's list of people.
pub data Person { entries: List<Entry>, details: Map<Text, Detail>, parents: List<Size> }

// What a link or a merge says about two entries.
pub data Fact { from: Entry, bond: Bond, to: Entry, source: EditId }

// A link or a merge that isn't in effect. `ring` is the loop that it would close, which begins with
// its own fact.
pub data SetAside { id: EditId, ring: List<Fact> }

pub type Tree {
  pub readonly people: List<Person>,
  pub readonly person_of: Map<Entry, Size>,
  pub readonly set_aside: List<SetAside>,
  pub readonly waiting: List<EditId>,             // These name an entry that hasn't arrived yet.
  pub readonly in_effect: ProofOnly<List<Edit>>,  // These are neither set aside nor waiting.
}
  claim nobody_is_own_ancestor(@people.map(person => person.parents))

pub fn Tree.of(history: History) -> Tree {
  spec standing = standing_in(history.edits)

  // An edit is left out only if it's withdrawn, waits for an entry, or would close a loop.
  claim accounts_for(standing, result.in_effect, result.set_aside, result.waiting)

  // The tree shows all that the other edits say, and nothing else.
  claim shows_entries(standing, result.people, result.person_of)
  claim shows_merges(result.in_effect, result.person_of)
  claim shows_links(result.in_effect, result.people, result.person_of)
  claim shows_details(standing, result.people)

  build(standing.of(history))
}

// The edits that the tree leaves out, though they haven't been withdrawn.
pub data Idle { set_aside: List<SetAside>, waiting: List<EditId> }

// A request needs only part of the tree, and these two are much quicker than working out all of it.
pub fn idle_edits(history: History) -> Idle {
  claim if Tree.of(history) returns shown {
    result.set_aside == shown.set_aside and result.waiting == shown.waiting
  }

  Outcome { set_aside, waiting, .. } = outcome_of(standing.of(history))
  Idle { set_aside, waiting }
}

pub fn person_numbers(history: History) -> Map<Entry, Size> {
  claim if Tree.of(history) returns shown { result == shown.person_of }

  outcome = outcome_of(standing.of(history))
  group_entries(outcome.entries, outcome.graph.kinship()).0
}

// Copies that hold the same edits show the same tree, set aside the same edits and give the same
// reasons.
pub proof fn same_edits_show_same_tree(a: History, b: History) {
  require every item in a.edits { b.edits.has(item) }
  require every item in b.edits { a.edits.has(item) }
  claim identical(Tree.of(a), Tree.of(b))

  history.arrival_order_is_forgotten(a, b)
}

// After a separation, the tree is just what it would be if the merges that it withdraws had never
// been made, nor the removals that it cancels, whatever other edits rank before, between or after.
pub proof fn separation_undoes_merges(separated: History, never_merged: History, separation: Edit) {
  require separated.edits.has(separation), separation.change is :separate(_, _, _)
  require not separation.change.withdraws().is_empty()
  require every item in separated.edits {
    if separation.change.withdraws().has(item.id) { item.change is :merge(_, _) }
  }

  require never_merged.edits == separated.edits.filter(item => is_spared(separation, item))
  claim if Tree.of(separated) returns after and Tree.of(never_merged) returns before {
    identical(after, before)
  }

  standing.withdrawn_edits_leave_no_trace(separated.edits, never_merged.edits, separation)
}

fn build(ranked: [read Edit]) -> Tree {
  proved require is_ranked(ranked)
  claim accounts_for(ranked, result.in_effect, result.set_aside, result.waiting)
  claim shows_entries(ranked, result.people, result.person_of)
  claim shows_merges(result.in_effect, result.person_of)
  claim shows_links(result.in_effect, result.people, result.person_of)
  claim shows_details(ranked, result.people)

  Outcome { entries, graph, set_aside, waiting, in_effect } = outcome_of(ranked)
  kinship = graph.kinship()
  (person_of, members) = group_entries(entries, kinship)
  details = latest_details(ranked, person_of, members)
  people = List.filled_by(members.size, at => Person {
    entries: members[at],
    details: details[at],
    parents: kinship.parents[at],
  })

  // This carries the graph's claim that there's no loop over to the tree.
  prove people.map(person => person.parents) == kinship.parents
  proof merges_are_shown(graph.steps_from, kinship, in_effect, entries, person_of)
  proof links_are_shown(graph.steps_from, kinship, in_effect, entries, person_of, people)
  Tree { people, person_of, set_aside, waiting, in_effect }
}

fn number_entries(ranked: [read Edit]) -> Map<Entry, Size> {
  claim every entry: Entry { result.has(entry) == is_added(ranked, entry) }
  claim every at, pair in result.entry_list() { pair.value == at }

  var numbers = Map<Entry, Size>()
  for item in ranked {
    if item.change is :add(entry, _) and not numbers.has(entry) { numbers[entry] = numbers.size }
  }

  numbers
}

// What became of the edits. The graph has the links and merges among those in effect.
data Outcome {
  entries: List<Entry>,  // In the order of their numbers in the graph.
  graph: Lineage,
  set_aside: List<SetAside>,
  waiting: List<EditId>,
  in_effect: ProofOnly<List<Edit>>,
}

// The earlier edit goes in first, so it's always the later one that's set aside.
fn outcome_of(ranked: [read Edit]) -> Outcome {
  proved require is_ranked(ranked)
  claim every entry: Entry { result.entries.has(entry) == is_added(ranked, entry) }
  claim every a in 0..result.entries.size {
    every b in 0..a { result.entries[a] != result.entries[b] }
  }

  claim accounts_for(ranked, result.in_effect, result.set_aside, result.waiting)
  claim is_graph_of(result.graph.steps_from, result.in_effect, result.entries)

  numbers = number_entries(ranked)
  entries = numbers.keys()
  prove every entry, number in numbers { entries.get(number) == entry }
  var graph = Lineage(entries.size), set_aside = List<SetAside>(), waiting = List<EditId>()
  spec var in_effect = List<Edit>()
  for cause, item in ranked {
    invariant has_causes(graph.steps_from, ranked[..cause], in_effect, entries)
    invariant has_steps_for(graph.steps_from, in_effect, entries)
    invariant every done in in_effect {
      ranked[..cause].has(done) and not has_to_wait(ranked, done)
    }

    // Each edit so far is in one of the three lists, and each list has only what belongs there.
    invariant every done in ranked[..cause] {
      if has_to_wait(ranked, done) {
        waiting.has(done.id)
      } else {
        in_effect.has(done) or any aside in set_aside { explains(aside, done, in_effect) }
      }
    }

    invariant every aside in set_aside {
      any done in ranked[..cause] {
        explains(aside, done, in_effect) and not has_to_wait(ranked, done)
      }
    }

    // An edit waits only if it names an entry that the copy lacks.
    invariant every id in waiting {
      any done in ranked { done.id == id and has_to_wait(ranked, done) }
    }

    prove not ranked[..cause].has(item)
    if not item.change.names_only(entry => numbers.has(entry)) {
      waiting.push(item.id)
    } else if tie_of(item, cause, numbers) is some(tie) and graph.add(tie) is some(ring) {
      aside = SetAside { id: item.id, ring: ring.map(step => fact_of(step, entries, ranked)) }
      proof ring_is_real(graph.steps_from, tie, ring, aside.ring, ranked, in_effect, entries)
      prove explains(aside, item, in_effect)
      set_aside.push(aside)
    } else {
      proof loops_stay_real(in_effect, item)
      spec in_effect = in_effect + [item]
    }
  }

  Outcome { entries, graph, set_aside, waiting, in_effect: proof_only(in_effect) }
}

// Returns the person that each entry belongs to, and the entries of each person.
fn group_entries(entries: [Entry], kinship: Kinship) -> (Map<Entry, Size>, List<List<Entry>>) {
  proved require kinship.person_of.size == entries.size
  proved require every a in 0..entries.size {
    every b in 0..a { entries[a] != entries[b] }
  }

  claim result.1.size == kinship.parents.size
  claim is_placed(entries, kinship.person_of, result.0)
  claim lists_members(result.1, result.0)

  var person_of = Map<Entry, Size>()
  var members = List.filled(kinship.parents.size, List<Entry>())
  for number, entry in entries {
    person_of[entry] = kinship.person_of[number]
    members[kinship.person_of[number]].push(entry)
  }

  (person_of, members)
}

fn tie_of(item: Edit, cause: Size, numbers: Map<Entry, Size>) -> Step? {
  match item.change {
    :link(parent, child) => Step {
      from: numbers[parent],
      to: numbers[child],
      bond: :parent_of,
      cause,
    }
    :merge(first, second) => Step {
      from: numbers[first],
      to: numbers[second],
      bond: :same_as,
      cause,
    }
    :add(_, _) | :set(_, _, _) | :unlink(_, _, _) | :separate(_, _, _) | :remove(_) => none
  }
}

fn fact_of(step: Step, entries: [Entry], ranked: [read Edit]) -> Fact {
  Fact {
    from: entries[step.from],
    bond: step.bond,
    to: entries[step.to],
    source: ranked[step.cause].id,
  }
}

// For each field, a person shows the last value that was given to any of their entries.
fn latest_details(
  ranked: [read Edit],
  person_of: Map<Entry, Size>,
  members: [List<Entry>],
) -> List<Map<Text, Detail>> {
  proved require lists_members(members, person_of)
  claim are_latest(result, ranked, members)

  var details = List.filled(members.size, Map<Text, Detail>())
  for done, item in ranked {
    invariant are_latest(details, ranked[..done], members)

    if item.change.assignment() is some(given) and person_of.get(given.entry) is some(person) {
      details[person][given.field] = Detail { value: given.value, source: item.id }
    }
  }

  details
}

// Returns the person that an entry belongs to, or none if it hasn't arrived or was removed.
pub fn Tree.person(self, entry: Str) -> read Person? { @people[try @person_of.get(entry)] }

// A detail that was never given, or was erased, is empty.
pub fn Person.detail(self, field: Str) -> Str {
  detail = @details.get(field) else return ""
  detail.value
}

pub fn Person.name(self) -> Str { @detail(name_field) }
