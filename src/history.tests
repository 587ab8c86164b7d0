import random
import ./samples { history_of }

fn sample(author: Str, serial: Int, time: Int) -> Edit {
  Edit { id: EditId { author, serial }, time, change: :add("{author}/{serial}", "Tom") }
}

test "edits are ranked by time, and then by author, however they arrive" (seed: Int) {
  ranked = [sample("ann", 1, 1), sample("bo", 1, 1), sample("bo", 2, 2), sample("ann", 2, 3)]
  var arrivals: List<Edit> = ranked[..] + ranked[..], rng = random.new(seed)
  rng.shuffle(edit arrivals)
  expect history_of(arrivals).edits == ranked[..]
}

test "a new edit takes its author's next number, and ranks after all that the author has seen" {
  history = history_of([sample("ann", 1, 1), sample("bo", 1, 7)])
  expect history.next_edit("ann", :add("ann/2", "Tom")) == sample("ann", 2, 8)
  expect history.next_edit("cy", :add("cy/1", "Tom")) == sample("cy", 1, 8)
  expect History().next_edit("cy", :add("cy/1", "Tom")) == sample("cy", 1, 1)
}

test "adding edits together is the same as adding each in turn" (held: List<u8>, more: List<u8>) {
  // Some of these have the same rank and differ, so it matters that the first to arrive is kept.
  items = (held + more).map(n => Edit { ..sample("r{n % 3}", 1, n % 7), change: :remove("{n}") })
  var history = history_of(items[..held.size])
  history.add_unseen(history.unseen(items[held.size..]), proof_only(items[..held.size]))
  expect history == history_of(items)
  expect History.replay(items) == history_of(items)
}
