// A node takes in many edits at once far faster than one by one, so the simulator hands it each
// tick's together. That's only for speed, and nothing that a script prints depends on it.
import ./edits { Relative }
import ./node { Envelope }

// Moves each receiver's edits into the first envelope that has some, since a node doesn't look at
// who sent them. The emptied envelopes stay, to be counted as traffic. No edit moves ahead of a
// summary for its receiver, as that would change the answer.
pub fn gather(edit due: List<Envelope>, may_gather: fn(Relative) -> Bool) {
  var first_for = Map<Relative, Size>()
  for at in 0..due.size {
    if due[at].message is :summary(_) {
      _ = first_for.swap_remove(due[at].to)
    } else if first_for.get(due[at].to) is some(first) {
      moved = replace(edit due[at].message, :edits([]))
      if edit due[first].message is :edits(items) and take moved is :edits(more) {
        items.append(more)
      }
    } else if may_gather(due[at].to) {
      first_for[due[at].to] = at
    }
  }
}
