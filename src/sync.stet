// How a copy finds out what it's missing. It sends a peer a summary of what it holds, and the peer
// answers with every edit that the summary doesn't cover. Neither side remembers the exchange, so a
// message that's lost, late or repeated does no harm.
import ./edits { Edit, EditId, Relative }
import ./history { History }

// For each author, how many of their edits a copy holds, counting from the first up to any gap.
pub type Summary = Map<Relative, Int>

pub type Message = summary(Summary) | edits(List<Edit>)

pub spec fn covers(summary: Summary, id: EditId) -> Bool {
  summary.get(id.author) is some(count) and id.serial <= count
}

pub spec fn is_honest(summary: Summary, held: [Edit]) -> Bool {
  every id: EditId {
    if covers(summary, id) {
      any item in held { item.id == id }
    }
  }
}

pub fn summarize(history: History) -> Summary {
  claim is_honest(result, history.edits)

  // One pass is enough, since each of an author's edits ranks after their last.
  var summary = Summary()
  for item in history.edits {
    invariant is_honest(summary, history.edits)

    edit count = summary.get_or_insert(item.id.author, 0)
    if item.id.serial - 1 == count { count = item.id.serial }
  }

  summary
}

pub fn beyond(summary: Summary, history: History) -> List<Edit> {
  claim every item in result { history.edits.has(item) }
  claim every item in history.edits { result.has(item) or covers(summary, item.id) }

  history.edits.filter(item => item.id.serial > (summary.get(item.id.author) else 0))
}

// The answer to a summary has every edit that the peer holds and the asker doesn't.
pub proof fn one_answer_fills_every_gap(asker: History, peer: History) {
  claim if summarize(asker) returns summary and beyond(summary, peer) returns answer {
    every item in peer.edits {
      answer.has(item) or any held in asker.edits { held.id == item.id }
    }
  }
}
