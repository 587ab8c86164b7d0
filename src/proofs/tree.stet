// Carries the graph's claims, which are about numbered entries, over to the edits and the tree.
part of tree

// Whether the step is this link, or one direction of this merge.
spec fn stands_for(step: Step, item: Edit, entries: [Entry]) -> Bool {
  step.from < entries.size and step.to < entries.size and match item.change {
    :link(a, b) => step.bond == :parent_of and entries[step.from] == a and entries[step.to] == b
    :merge(a, b) => step.bond == :same_as
      and (entries[step.from] == a and entries[step.to] == b
        or entries[step.from] == b and entries[step.to] == a)
    else => false
  }
}

spec fn has_steps_for(steps_from: [List<Step>], in_effect: [Edit], entries: [Entry]) -> Bool {
  every item in in_effect {
    if item.change is :link(_, _) | :merge(_, _) {
      any step: Step { holds(steps_from, step) and stands_for(step, item, entries) }
    }
  }
}

// Whether each step's `cause` is the position of the edit that it stands for, which is in effect.
spec fn has_causes(
  steps_from: [List<Step>],
  done: [Edit],
  in_effect: [Edit],
  entries: [Entry],
) -> Bool {
  every step: Step {
    if holds(steps_from, step) {
      step.cause < done.size
        and in_effect.has(done[step.cause])
        and stands_for(step, done[step.cause], entries)
    }
  }
}

// Whether the graph has these links and merges, and no others.
spec fn is_graph_of(steps_from: [List<Step>], in_effect: [Edit], entries: [Entry]) -> Bool {
  steps_from.size == entries.size
    and has_steps_for(steps_from, in_effect, entries)
    and every step: Step {
      if holds(steps_from, step) {
        any item in in_effect { stands_for(step, item, entries) }
      }
    }
}

// Whether `by_name` gives each entry the person that `by_number` does, and has no other entries.
spec fn is_placed(entries: [Entry], by_number: [Size], by_name: Map<Entry, Size>) -> Bool {
  entries.size <= by_number.size
    and (every number, entry in entries { by_name.get(entry) == by_number[number] })
    and every entry: Entry {
      if by_name.has(entry) { entries.has(entry) }
    }
}

spec fn lists_members(members: [List<Entry>], person_of: Map<Entry, Size>) -> Bool {
  every at, listed in members {
    every entry: Entry { listed.has(entry) == (person_of.get(entry) == at) }
  }
}

spec fn are_latest(details: [Map<Text, Detail>], done: [Edit], members: [List<Entry>]) -> Bool {
  details.size == members.size and every at in 0..members.size {
    every field: Text {
      details[at].get(field) == last_given(done, members[at], field)
    }
  }
}

// A loop in the graph is a loop among the edits, once its steps are put as facts.
proof fn ring_is_real(
  steps_from: [List<Step>],
  tie: Step,
  ring: [Step],
  facts: [Fact],
  ranked: [Edit],
  in_effect: [Edit],
  entries: [Entry],
) {
  require is_ranked(ranked), tie.cause < ranked.size, stands_for(tie, ranked[tie.cause], entries)
  require has_causes(steps_from, ranked[..tie.cause], in_effect, entries)
  require lineage.closes_loop(steps_from, tie, ring), facts.size == ring.size
  require every at, step in ring {
    entries.get(step.from) == facts[at].from
      and entries.get(step.to) == facts[at].to
      and step.bond == facts[at].bond
      and ranked.get(step.cause)?.id == facts[at].source
  }

  claim is_real_loop(facts, ranked[tie.cause], in_effect)

  prove every at in 1..ring.size {
    ring[at].cause < tie.cause
      and in_effect.has(ranked[ring[at].cause])
      and states(ranked[ring[at].cause], facts[at])
  }
}

proof fn loops_stay_real(in_effect: [Edit], next: Edit) {
  claim every aside: SetAside {
    every item: Edit {
      if item != next and explains(aside, item, in_effect) {
        explains(aside, item, in_effect + [next])
      }
    }
  }
}

proof fn merges_are_shown(
  steps_from: [List<Step>],
  kinship: Kinship,
  in_effect: [Edit],
  entries: [Entry],
  person_of: Map<Entry, Size>,
) {
  require is_graph_of(steps_from, in_effect, entries), is_kinship_of(steps_from, kinship)
  require is_placed(entries, kinship.person_of, person_of), entries.size <= 1 << 48
  claim shows_merges(in_effect, person_of)

  meaning.only_merges_join(in_effect, entry => person_of.get(entry) else -1)
  meaning.merges_join(in_effect)
  prove every a in 0..entries.size {
    every b in 0..entries.size {
      if kinship.person_of[a] == kinship.person_of[b] {
        are_joined(in_effect, entries[a], entries[b])
      }
    }
  } by {
    side = entries.map(entry => are_joined(in_effect, entries[a], entry))
    prove cuts_no_merge(steps_from, side)
  }
}

proof fn links_are_shown(
  steps_from: [List<Step>],
  kinship: Kinship,
  in_effect: [Edit],
  entries: [Entry],
  person_of: Map<Entry, Size>,
  people: [Person],
) {
  require is_graph_of(steps_from, in_effect, entries), is_kinship_of(steps_from, kinship)
  require is_placed(entries, kinship.person_of, person_of)
  require people.map(person => person.parents) == kinship.parents
  claim shows_links(in_effect, people, person_of)
}
