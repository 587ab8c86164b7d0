// A quick way to tell that a new link or merge is harmless. To be sure, a request has to try the
// edit on a copy of the history, work out which edits stand, and put every link and merge into a
// Lineage. This just lists the steps between entries, and searches them once, or twice for a merge.
// In the same way, it can usually tell which entries are one person.
part proofs/shortcut

import graph
import ./edits { Edit, Entry, ranks_before }
import ./history { History, is_ranked }
import ./meaning { are_joined, has_to_wait, is_added, is_real_loop }
import ./removal { is_gone }
import ./standing { standing_in }
import ./tree { Fact }

// For each entry, its children and the entries that it's merged with.
type Steps = Map<Str, List<Str>>

// It counts the links and merges that are set aside or waiting, so `true` may be a false alarm.
pub fn may_close_loop(history: History, made: Edit) -> Bool {
  claim if not result {
    every ring: List<Fact> { not is_real_loop(ring, made, standing_in(history.edits)) }
  }

  (:link(a, b) | :merge(a, b)) = made.change else return false
  steps = steps_of(history, _ => true)
  proof loops_are_ways(steps, made, standing_in(history.edits))
  leads(steps, b, a) or made.change is :merge(_, _) and leads(steps, a, b)
}

// The entry, and those that merges join it to, counting any that are set aside or waiting.
pub fn merge_group(history: History, entry: Entry) -> Set<Entry> {
  claim result.has(entry) and cuts_no_merge(standing_in(history.edits), result)
  claim every other in result { are_joined(standing_in(history.edits), entry, other) }

  steps = steps_of(history, item => item.change is :merge(_, _))
  group = reach(steps, [entry])
  proof meaning.merges_join(standing_in(history.edits))
  proof search_stays_joined(standing_in(history.edits), group.keys(), entry, group.size)
  group
}

pub spec fn cuts_no_merge(items: [Edit], group: Set<Entry>) -> Bool {
  every item in items {
    if item.change is :merge(a, b) { group.has(a) == group.has(b) }
  }
}

// Whether none of the group's merges waits for an entry, or could be set aside.
pub spec fn has_sure_merges(items: [Edit], group: Set<Entry>) -> Bool {
  every item in items {
    if item.change is :merge(a, _) and group.has(a) {
      not has_to_wait(items, item)
        and every ring: List<Fact> { not is_real_loop(ring, item, items) }
    }
  }
}

// Whether all of a merge group's merges are sure to be in effect. `false` may be a false alarm.
pub fn is_one_person(history: History, group: Set<Entry>) -> Bool {
  proved require cuts_no_merge(standing_in(history.edits), group)
  claim if result { has_sure_merges(standing_in(history.edits), group) }

  withdrawals = standing.withdrawals(history)
  own = history.edits.filter(item => {
    item.change is :add(a, _) | :link(a, _) | :merge(a, _)
      and group.has(a)
      and not withdrawals.has(item.id)
  })

  prove is_ranked(own)
  prove every item in standing_in(history.edits) {
    if item.change is :link(a, _) | :merge(a, _) and group.has(a) { own.has(item) }
  }

  // A merge waits for an entry that hasn't arrived.
  added =
    Set.of(own.filter_map(item => if item.change is :add(entry, _) { Text(entry) } else { none }))
  if not added.has_all(group) { return false }
  proof no_merge_waits(history.edits, group)

  // A loop would leave the group for a child, and come back by edits that rank before some merge.
  last = last_merge(own) else return true
  children = own.filter_map(item => if item.change is :link(_, child) { Text(child) } else { none })
  prove every item in own {
    if item.change is :link(_, child) { children.has(child) }
  }

  steps = if children.is_empty() {
    Steps()
  } else {
    steps_of(history, item => ranks_before(item, last))
  }

  below = reach(steps, children)
  proof loops_come_back(standing_in(history.edits), group, below, last)
  not below.has_any(group)
}

fn last_merge(items: [Edit]) -> read Edit? {
  proved require is_ranked(items)
  claim every item in items {
    if item.change is :merge(_, _) { result is some(last) and not ranks_before(last, item) }
  }

  items.last_where(item => item.change is :merge(_, _))
}

spec fn has_step(steps: Steps, from: Entry, to: Entry) -> Bool {
  steps.get(from) is some(next) and next.has(to)
}

spec fn has_steps(steps: Steps, item: Edit) -> Bool {
  match item.change {
    :link(a, b) => has_step(steps, a, b)
    :merge(a, b) => has_step(steps, a, b) and has_step(steps, b, a)
    else => true
  }
}

spec fn gives_step(item: Edit, from: Entry, to: Entry) -> Bool {
  item.change == :link(from, to)
    or item.change == :merge(from, to)
    or item.change == :merge(to, from)
}

fn steps_of(history: History, is_counted: fn(Edit) -> Bool) -> Steps {
  claim every item in standing_in(history.edits) {
    if is_counted(item) { has_steps(result, item) }
  }

  claim every from: Entry {
    every to: Entry {
      if has_step(result, from, to) {
        any item in standing_in(history.edits) { is_counted(item) and gives_step(item, from, to) }
      }
    }
  }

  withdrawals = standing.withdrawals(history)
  var steps = Steps()
  for at, item in history.edits {
    invariant every done in history.edits[..at] {
      withdrawals.has(done.id) or not is_counted(done) or has_steps(steps, done)
    }

    invariant every from: Entry {
      every to: Entry {
        if has_step(steps, from, to) {
          any done in history.edits {
            not withdrawals.has(done.id) and is_counted(done) and gives_step(done, from, to)
          }
        }
      }
    }

    if item.change is :link(a, b) | :merge(a, b)
        and is_counted(item)
        and not withdrawals.has(item.id) {
      steps.get_or_insert(a, []).push(b)
      if item.change is :merge(_, _) { steps.get_or_insert(b, []).push(a) }
    }
  }

  steps
}

// Whether the facts follow these steps from `start` to `goal`.
spec fn is_way(steps: Steps, facts: [Fact], start: Entry, goal: Entry) -> Bool {
  (every fact in facts { has_step(steps, fact.from, fact.to) })
    and (every at in 1..facts.size { facts[at - 1].to == facts[at].from })
    and if facts.size == 0 {
      start == goal
    } else {
      facts[0].from == start and facts[facts.size - 1].to == goal
    }
}

fn leads(steps: Steps, start: Entry, goal: Entry) -> Bool {
  claim if not result {
    every facts: List<Fact> { not is_way(steps, facts, start, goal) }
  }

  reached = reach(steps, [start])
  prove every facts: List<Fact> {
    if is_way(steps, facts, start, goal) { reached.has(goal) }
  } by {
    way_stays_inside(steps, reached, facts, start, goal)
  }

  reached.has(goal)
}

fn reach(steps: Steps, starts: [Entry]) -> Set<Entry> {
  claim every start in starts { result.has(start) }
  claim every from: Entry {
    every to: Entry {
      if result.has(from) and has_step(steps, from, to) { result.has(to) }
    }
  }

  claim every at, entry in result.keys() {
    starts.has(entry) or any earlier in 0..at { has_step(steps, result.keys()[earlier], entry) }
  }

  graph.reachable(starts, here => next_entries(steps, here))
}

fn next_entries(steps: Steps, here: Entry) -> List<Entry> {
  claim every to: Entry { result.has(to) == has_step(steps, here, to) }

  (steps.get(here) else return []).map(next => Text(next))
}

proof fn way_stays_inside(
  steps: Steps,
  reached: Set<Entry>,
  facts: [Fact],
  start: Entry,
  goal: Entry,
) {
  require reached.has(start), is_way(steps, facts, start, goal)
  require every from in reached {
    every to: Entry {
      if has_step(steps, from, to) { reached.has(to) }
    }
  }

  claim reached.has(goal)

  if facts.size > 0 {
    way_stays_inside(steps, reached, facts[..facts.size - 1], start, facts[facts.size - 1].from)
  }
}

// After the edit's own fact, the rest of a loop is a way back to where it began.
proof fn loops_are_ways(steps: Steps, made: Edit, standing: [Edit]) {
  require every item in standing { has_steps(steps, item) }
  claim every ring: List<Fact> {
    if is_real_loop(ring, made, standing) { is_way(steps, ring[1..], ring[0].to, ring[0].from) }
  }
}
