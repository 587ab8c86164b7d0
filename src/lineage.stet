// The links and merges that are in effect, as a graph of numbered entries that never has a loop.
//
// A link is one step, from parent to child, and a merge is a step each way. Someone would be their
// own ancestor if steps led from an entry back to itself, and at least one of them was a link.

pub type Bond = parent_of | same_as

// `cause` is the caller's number for the edit behind this step.
pub data Step { from: Size, to: Size, bond: Bond, cause: Size }

pub fn Step.reversed(self) -> Step { Step { ..self, from: @to, to: @from } }

spec fn fits(step: Step, generations: [Int]) -> Bool {
  step.from < generations.size and step.to < generations.size and match step.bond {
    :parent_of => generations[step.from] < generations[step.to]
    :same_as => generations[step.from] == generations[step.to]
  }
}

// Each entry has a generation, which is the same across a merge and rises along a link. That shows
// that there's no loop, and saves looking for one where a new step fits.
pub type Lineage {
  pub readonly steps_from: List<List<Step>>,
  generations: List<Int>,
  has_step_in: List<Bool>,
}
  claim @generations.size == @steps_from.size and @has_step_in.size == @steps_from.size
  claim every from, steps in @steps_from {
    every step in steps {
      step.from == from and fits(step, @generations) and @has_step_in[step.to]
    }
  }
  claim every steps in @steps_from {
    every step in steps {
      step.bond == :parent_of or holds(@steps_from, step.reversed())
    }
  }

pub spec fn holds(steps_from: [List<Step>], step: Step) -> Bool {
  step.from < steps_from.size and steps_from[step.from].has(step)
}

// Whether these steps are all in the graph, and lead from `start` to `end`.
pub spec fn is_path(steps_from: [List<Step>], path: [Step], start: Int, end: Int) -> Bool {
  (every step in path { holds(steps_from, step) })
    and (every at in 1..path.size { path[at - 1].to == path[at].from })
    and if path.size == 0 {
      start == end
    } else {
      path[0].from == start and path[path.size - 1].to == end
    }
}

pub fn Lineage.new(entry_count: Size) -> Lineage {
  claim result.steps_from.size == entry_count
  claim every steps in result.steps_from { steps.is_empty() }

  Lineage {
    steps_from: List.filled(entry_count, List<Step>()),
    generations: List.filled(entry_count, 0),
    has_step_in: List.filled(entry_count, false),
  }
}

// Whether each step out of these entries leads to another of them, or past this generation.
spec fn Lineage.is_closed(self, entries: [Size], last: Int) -> Bool {
  every entry in entries {
    entry < @steps_from.size
      and every step in @steps_from[entry] { entries.has(step.to) or @generations[step.to] > last }
  }
}

// Looks for a shortest path, so that a loop's explanation is short.
fn Lineage.search(self, start: Size, goal: Size) -> List<Step>? {
  require start < @steps_from.size, goal < @steps_from.size
  claim if result is some(path) {
    is_path(@steps_from, path, start, goal)
  } else {
    every path: List<Step> { not is_path(@steps_from, path, start, goal) }
  }

  // No step leads to an earlier generation, so there's no way back from one after the goal's.
  last = @generations[goal]
  var reached: List<Size> = [start], came_by = Map<Size, Step>(), done: Size = 0
  while done < reached.size {
    here = reached[done]
    if here == goal { return @retrace(came_by, start, goal) }
    for index, step in @steps_from[here] {
      invariant every entry, came in came_by {
        came.to == entry and holds(@steps_from, came) and reached.has(entry)
      }

      // Every step out of an entry that's done has been followed, so a search that ends is closed.
      invariant every at in 0..done {
        every next in @steps_from[reached[at]] {
          reached.has(next.to) or @generations[next.to] > last
        }
      }

      invariant every next in @steps_from[here][..index] {
        reached.has(next.to) or @generations[next.to] > last
      }

      if @generations[step.to] <= last and step.to != start and not came_by.has(step.to) {
        came_by[step.to] = step
        reached.push(step.to)
      }
    }

    done += 1
  }

  prove every path: List<Step> {
    if is_path(@steps_from, path, start, goal) { reached.has(goal) }
  } by {
    path_stays_inside(self, reached, last, path, start, goal)
  }

  none
}

fn Lineage.retrace(self, came_by: Map<Size, Step>, start: Size, goal: Size) -> List<Step> {
  proved require every entry, step in came_by { step.to == entry and holds(@steps_from, step) }
  claim is_path(@steps_from, result, start, goal)

  var backward = List<Step>(), here = goal
  while here != start {
    invariant every step in backward { holds(@steps_from, step) }
    invariant every at in 1..backward.size { backward[at].to == backward[at - 1].from }
    invariant if backward.is_empty() {
      here == goal
    } else {
      backward[0].to == goal and backward[backward.size - 1].from == here
    }

    step = came_by.get(here) else panic("the search came to each entry by a step")
    backward.push(step)
    here = step.from
  }

  backward.reversed()
}

proof fn path_stays_inside(
  lineage: Lineage,
  entries: [Size],
  last: Int,
  path: [Step],
  start: Size,
  end: Size,
) {
  require lineage.is_closed(entries, last), entries.has(start)
  require is_path(lineage.steps_from, path, start, end)
  claim end < lineage.steps_from.size and (entries.has(end) or lineage.generations[end] > last)

  if path.size > 0 {
    path_stays_inside(
      lineage,
      entries,
      last,
      path[..path.size - 1],
      start,
      path[path.size - 1].from,
    )
  }
}

proof fn path_descends(lineage: Lineage, path: [Step], start: Int, end: Int) {
  require is_path(lineage.steps_from, path, start, end), 0 <= start < lineage.steps_from.size
  claim 0 <= end < lineage.steps_from.size
  claim if any step in path { step.bond == :parent_of } {
    lineage.generations[start] < lineage.generations[end]
  } else {
    lineage.generations[start] == lineage.generations[end]
  }

  if path.size > 0 {
    path_descends(lineage, path[..path.size - 1], start, path[path.size - 1].from)
  }
}

// Whether `ring` starts with a step of the new link or merge, comes back by steps that are in the
// graph, and passes from a parent to a child on the way.
pub spec fn closes_loop(steps_from: [List<Step>], tie: Step, ring: [Step]) -> Bool {
  ring.size > 0
    and (ring[0] == tie or tie.bond == :same_as and ring[0] == tie.reversed())
    and is_path(steps_from, ring[1..], ring[0].to, ring[0].from)
    and any step in ring { step.bond == :parent_of }
}

// Adds a link or a merge. If that would close a loop, it changes nothing, and returns the loop.
pub fn Lineage.add(edit self, tie: Step) -> List<Step>? {
  require tie.from < @steps_from.size, tie.to < @steps_from.size
  claim @steps_from.size == old @steps_from.size
  claim if result is some(ring) {
    closes_loop(@steps_from, tie, ring) and @steps_from == old @steps_from
  }

  claim if result is none {
    every step: Step {
      holds(@steps_from, step)
        == (holds(old @steps_from, step)
          or step == tie
          or tie.bond == :same_as and step == tie.reversed())
    }
  }

  // A family is often traced backward, and then the parent can move up without disturbing anyone.
  if tie.bond == :parent_of and not @has_step_in[tie.from] {
    @generations[tie.from] = min(@generations[tie.from], @generations[tie.to] - 1)
  }

  // One of a merge's two steps always fits, so only the other could begin a loop.
  is_backward = tie.bond == :same_as and @generations[tie.from] < @generations[tie.to]
  step = if is_backward { tie.reversed() } else { tie }
  is_early = @generations[step.to] < earliest_after(step, @generations)
  if is_early and @search(step.to, step.from) is some(path) {
    proof path_descends(self, path, step.to, step.from)
    return [step] + path
  }

  @steps_from[tie.from].push(tie)
  @has_step_in[tie.to] = true
  if tie.bond == :same_as {
    @steps_from[tie.to].push(tie.reversed())
    @has_step_in[tie.from] = true
  }

  if is_early { push_down(@steps_from, edit @generations, step) }
  none
}

// The earliest generation that the step can lead to.
fn earliest_after(step: Step, generations: [Int]) -> Int {
  generations[step.from] + if step.bond == :parent_of { 1 } else { 0 }
}

spec fn leads_on(step: Step, generations: [Int]) -> Bool {
  generations[step.to] >= generations[step.from] + if step.bond == :parent_of { 1 } else { 0 }
}

// Makes room for a new step, by moving those below it no further than they have to go. So however
// a tree is entered, an entry moves at most once for each of its generations. This ends only if the
// step has closed no loop.
fn push_down(steps_from: [List<Step>], edit generations: List<Int>, added: Step) {
  proved require generations.size == steps_from.size and holds(steps_from, added)
  proved require every from, steps in steps_from {
    every step in steps {
      step.from == from
        and step.to < generations.size
        and (step == added or leads_on(step, generations))
    }
  }

  claim generations.size == steps_from.size
  claim every steps in steps_from {
    every step in steps { leads_on(step, generations) }
  }

  var pending: List<Step> = [added]
  while pending.pop() is some(step) {
    invariant every other: Step {
      if holds(steps_from, other) { leads_on(other, generations) or pending.has(other) }
    }

    earliest = earliest_after(step, generations)
    if generations[step.to] < earliest {
      generations[step.to] = earliest
      pending.extend(steps_from[step.to])
    }
  }
}

// The graph once merged entries count as one person. People are numbered in order of their first
// entries. `person_of` has an item for each entry, and `parents` has one for each person.
pub data Kinship { person_of: List<Size>, parents: List<List<Size>> }

// Whether each person in `line` is a parent of the one before.
pub spec fn is_line_of_ancestors(parents: [List<Size>], line: [Size]) -> Bool {
  (every person in line { person < parents.size })
    and every at in 1..line.size { parents[line[at - 1]].has(line[at]) }
}

pub spec fn nobody_is_own_ancestor(parents: [List<Size>]) -> Bool {
  every line: List<Size> {
    if line.size > 1 and is_line_of_ancestors(parents, line) { line[0] != line[line.size - 1] }
  }
}

// Whether `side` divides the entries in two without cutting a merge.
pub spec fn cuts_no_merge(steps_from: [List<Step>], side: [Bool]) -> Bool {
  side.size == steps_from.size and every step: Step {
    if holds(steps_from, step) and step.bond == :same_as {
      side.get(step.from) == side.get(step.to)
    }
  }
}

// Whether the step is a link from an entry of the one person to an entry of the other.
pub spec fn links_people(step: Step, person_of: [Size], parent: Size, child: Size) -> Bool {
  step.bond == :parent_of and person_of.get(step.from) == parent and person_of.get(step.to) == child
}

// Whether the people and their parents are just what the graph's links and merges make them.
pub spec fn is_kinship_of(steps_from: [List<Step>], kinship: Kinship) -> Bool {
  Kinship { person_of, parents } = kinship
  person_of.size == steps_from.size
    and (every person in person_of { person < parents.size })
    and (every person in 0..parents.size { person_of.has(person) })
    and drops_nothing(steps_from, person_of, parents)
    and has_links_for(steps_from, person_of, parents)
    and has_merges_for(steps_from, person_of)
}

spec fn drops_nothing(steps_from: [List<Step>], person_of: [Size], parents: [List<Size>]) -> Bool {
  every step: Step {
    if holds(steps_from, step) {
      match step.bond {
        :parent_of => lists_link(parents, person_of, step)
        :same_as => person_of.get(step.from) == person_of.get(step.to)
      }
    }
  }
}

// Whether each parent comes from a link.
spec fn has_links_for(steps_from: [List<Step>], person_of: [Size], parents: [List<Size>]) -> Bool {
  every child in 0..parents.size {
    every parent in parents[child] {
      any step: Step {
        holds(steps_from, step) and links_people(step, person_of, parent, child)
      }
    }
  }
}

// Whether no person can be divided without cutting a merge.
spec fn has_merges_for(steps_from: [List<Step>], person_of: [Size]) -> Bool {
  every side: List<Bool> {
    if cuts_no_merge(steps_from, side) {
      every a, first in person_of {
        every b, second in person_of {
          if first == second { side.get(a) == side.get(b) }
        }
      }
    }
  }
}

pub fn Lineage.kinship(self) -> Kinship {
  claim is_kinship_of(@steps_from, result)
  claim nobody_is_own_ancestor(result.parents)

  (person_of, first_entries) = @find_people()
  spec generations = first_entries.map(entry => @generations[entry])
  var parents = List.filled(first_entries.size, List<Size>())
  for from, steps in @steps_from {
    invariant parents_come_first(parents, generations)
    invariant has_links_for(@steps_from, person_of, parents)
    invariant every done: Step {
      if holds(@steps_from, done) and done.from < from { lists_link(parents, person_of, done) }
    }

    for index, step in steps {
      invariant parents_come_first(parents, generations)
      invariant has_links_for(@steps_from, person_of, parents)
      invariant every done: Step {
        if holds(@steps_from, done) and done.from < from { lists_link(parents, person_of, done) }
      }

      invariant every done in steps[..index] { lists_link(parents, person_of, done) }

      prove holds(@steps_from, step)

      if step.bond == :parent_of {
        _ = parents[person_of[step.to]].push_unique(person_of[step.from])
      }
    }
  }

  prove every line: List<Size> {
    if line.size > 1 and is_line_of_ancestors(parents, line) { line[0] != line[line.size - 1] }
  } by {
    ancestors_come_first(parents, generations, line)
  }

  Kinship { person_of, parents }
}

spec fn lists_link(parents: [List<Size>], person_of: [Size], step: Step) -> Bool {
  step.bond == :same_as
    or step.from < person_of.size
      and step.to < person_of.size
      and person_of[step.to] < parents.size
      and parents[person_of[step.to]].has(person_of[step.from])
}

spec fn parents_come_first(parents: [List<Size>], generations: [Int]) -> Bool {
  parents.size == generations.size and every child in 0..parents.size {
    every parent in parents[child] {
      parent < parents.size and generations[parent] < generations[child]
    }
  }
}

proof fn ancestors_come_first(parents: [List<Size>], generations: [Int], line: [Size]) {
  require parents_come_first(parents, generations),
    line.size > 1,
    is_line_of_ancestors(parents, line)
  claim generations[line[line.size - 1]] < generations[line[0]]

  if line.size > 2 {
    ancestors_come_first(parents, generations, line[..line.size - 1])
  }
}

// Whether each entry that has been given to a person is in the generation of that person's first.
spec fn Lineage.is_level(self, person_of: [Size?], first_entries: [Size]) -> Bool {
  person_of.size == @generations.size
    and (every first in first_entries { first < person_of.size })
    and every entry in 0..person_of.size {
      if person_of[entry] is some(person) {
        person < first_entries.size and @generations[first_entries[person]] == @generations[entry]
      }
    }
}

// Whether the step is a link, or leaves an entry that has no person yet, or stays in one person.
spec fn is_followed(step: Step, person_of: [Size?]) -> Bool {
  step.bond == :parent_of
    or step.from < person_of.size
      and step.to < person_of.size
      and (person_of[step.from] is none or person_of[step.from] == person_of[step.to])
}

// Whether each entry that has been given to a person is joined by merges to that person's first.
spec fn Lineage.is_joined(self, person_of: [Size?], first_entries: [Size]) -> Bool {
  every side: List<Bool> {
    if cuts_no_merge(@steps_from, side) {
      every entry in 0..person_of.size {
        if person_of[entry] is some(person) {
          person < first_entries.size and side.get(entry) == side.get(first_entries[person])
        }
      }
    }
  }
}

spec fn starts_each_person(first_entries: [Size], person_of: [Size?]) -> Bool {
  every person, first in first_entries { first < person_of.size and person_of[first] == person }
}

// Returns the person that each entry belongs to, and the first entry of each person.
fn Lineage.find_people(self) -> (List<Size>, List<Size>) {
  claim @is_level(result.0.map(person => some(person)), result.1)
  claim @is_joined(result.0.map(person => some(person)), result.1)
  claim starts_each_person(result.1, result.0.map(person => some(person)))
  claim every step: Step {
    if holds(@steps_from, step) and step.bond == :same_as {
      result.0[step.from] == result.0[step.to]
    }
  }

  var person_of = List<Size?>.filled(@steps_from.size, none), first_entries = List<Size>()
  for first in 0..@steps_from.size {
    invariant @is_level(person_of, first_entries)
    invariant @is_joined(person_of, first_entries)
    invariant starts_each_person(first_entries, person_of)
    invariant every step: Step {
      if holds(@steps_from, step) { is_followed(step, person_of) }
    }

    if person_of[first] is not none { continue }
    person = first_entries.size
    first_entries.push(first)
    person_of[first] = person
    var pending: List<Size> = [first]
    while pending.pop() is some(here) {
      invariant every entry in pending { entry < person_of.size and person_of[entry] == person }

      for index, step in @steps_from[here] {
        invariant person_of[here] == person
        invariant every other: Step {
          if holds(@steps_from, other) {
            is_followed(other, person_of) or pending.has(other.from) or other.from == here
          }
        }

        invariant every done in @steps_from[here][..index] { is_followed(done, person_of) }

        // A merge can't lead to an earlier person, or its step back would have been followed.
        prove if step.bond == :same_as { holds(@steps_from, step.reversed()) }
        if step.bond == :same_as and person_of[step.to] is none {
          person_of[step.to] = person
          pending.push(step.to)
        }
      }
    }
  }

  (person_of.map(person => person else panic("the loop gave every entry a person")), first_entries)
}
