// Which merges a separation withdraws: those that it takes to part two entries, and no more.
part proofs/separation

import graph { UnionFind }
import ./edits { Edit, EditId, Entry }
import ./history { History }
import ./meaning { are_joined, has_unique_ids, parts, without }
import ./standing { standing_in }
import ./tree { Idle }

// Merges that aren't in effect count, or one could take effect and join the two again. They come
// last, so that they're withdrawn in preference to the others.
pub fn merges_between(history: History, first: Entry, second: Entry) -> List<EditId> {
  proved require first != second
  claim parts(standing_in(history.edits), result, first, second)
  claim if result.is_empty() { not are_joined(standing_in(history.edits), first, second) }

  var merges = standing.of(history).filter(item => item.change is :merge(_, _))

  // It's slow to find which are in effect, and a pair that has just one merge leaves no choice.
  own_count = merges.count(item => {
    item.change is :merge(a, b) and (a == first or a == second or b == first or b == second)
  })

  if own_count > 1 {
    Idle { set_aside, waiting } = tree.idle_edits(history)
    idle = Set.of(waiting + set_aside.map(aside => aside.id))
    merges.sort_by(merge => idle.has(merge.id))
  }

  picked = pick_merges(merges, first, second)
  proof only_merges_matter(merges, standing_in(history.edits), picked, first, second)
  picked
}

// Goes through the merges in order, and picks each one that would make the two entries one person.
fn pick_merges(merges: [read Edit], first: Entry, second: Entry) -> List<EditId> {
  proved require first != second
  claim parts(merges, result, first, second)

  var numbers = Map<Entry, Size>.of_pairs([(first, 0), (second, 1)])
  var people = UnionFind(), picked = List<EditId>()
  spec var spared = List<Edit>()
  for at, item in merges {
    invariant numbers.get(first) == 0 and numbers.get(second) == 1
    invariant people.smallest_in_set(0) == 0 and people.smallest_in_set(1) == 1
    invariant tracks(people, numbers, spared)
    invariant is_divided(merges[..at], spared, picked, first, second)

    :merge(a, b) = item.change else panic("only merges were kept")
    left = find_group(edit people, edit numbers, a, proof_only(spared))
    right = find_group(edit people, edit numbers, b, proof_only(spared))

    // A set's root is its lowest number, so `first` and `second` stay the roots of theirs.
    if (left, right) is (0, 1) | (1, 0) {
      prove bridges(spared, item, first, second)
      picked.push(item.id)
    } else {
      proof meaning.one_more_merge(spared, item, a, b)
      _ = people.union(left, right)
      spec spared = spared + [item]
    }
  }

  proof picked_merges_part(merges, spared, picked, first, second)
  picked
}

// Returns the root of the entry's set, and first gives the entry a number if it has none.
fn find_group(
  edit people: UnionFind,
  edit numbers: Map<Entry, Size>,
  entry: Entry,
  spared: ProofOnly<List<Edit>>,
) -> Size {
  proved require tracks(people, numbers, spared)
  claim tracks(people, numbers, spared) and people.has_same_roots(old people)
  claim every other, number in old numbers { numbers.get(other) == number }
  claim numbers.get(entry) is some(number) and result == people.smallest_in_set(number)
  claim result == people.smallest_in_set(result) and result < numbers.size

  people.find(numbers.get_or_insert(entry, numbers.size))
}
