// Makes the histories on which the program is compared with the model. Three relatives edit a few
// entries, and pass single edits to each other in any order.
import random
import ../edits { Edit, EditId }
import ../history { History }
import ../report
import ../requests { Request, edit_for }
import ../standing
import ../tree { Tree }
import ./model { Pairs, Tangle }

pub const relatives: List<Text> = ["ann", "bo", "cy"]
pub const tags: List<Text> = ["x", "y"]

pub const all_entries: List<Text> =
  relatives.flat_map(relative => tags.map(tag => "{relative}/{tag}"))

pub fn pick(edit rng: random.Rng, choices: [Text]) -> Text { choices[rng.below(choices.size)] }

pub fn any_request(edit rng: random.Rng) -> Request {
  a = pick(edit rng, all_entries)
  b = pick(edit rng, all_entries)
  match rng.below(10) {
    0 | 1 => :set(a, pick(edit rng, ["name", "born"]), pick(edit rng, ["", "1", "2", "3"]))
    2..=5 => :link(a, b)
    6 => :unlink(a, b)
    7 | 8 => :merge(a, b)
    else => :separate(a, b)
  }
}

// Like any_request, but mostly about details.
pub fn any_quarrel(edit rng: random.Rng) -> Request {
  if rng.below(2) == 0 { return any_request(edit rng) }
  entry = pick(edit rng, all_entries)
  field = pick(edit rng, ["name", "born", "born"])
  text = pick(edit rng, ["", "1", "2"])
  if rng.below(4) == 0 { :choose(entry, field, text) } else { :set(entry, field, text) }
}

// Like any_request, but with removals, and few enough links and merges to allow them.
pub fn any_tidying(edit rng: random.Rng) -> Request {
  if rng.below(5) == 0 { :remove(pick(edit rng, all_entries)) } else { any_quarrel(edit rng) }
}

pub fn tangle(seed: Int, next_request: fn(edit random.Rng) -> Request) -> Tangle {
  var rng = random.new(seed), copies = List.filled(3, History()), everything = History()
  var made_from = Map<EditId, List<Edit>>()
  for round in 0..14 {
    for at, author in relatives {
      request: Request = if round < tags.size {
        :add(tags[round], tags[round])
      } else {
        next_request(edit rng)
      }

      made = edit_for(copies[at], author, request) catch _ { continue }
      made_from[made.id] = copies[at].edits
      copies[at].add(made)
      everything.add(made)
    }

    // Most of the entries spread early on, and later edits spread slowly.
    for _ in 0..if round == 1 { 40 } else { 3 } {
      copies[rng.below(3)].add(everything.edits[rng.below(everything.edits.size)])
    }
  }

  Tangle { copies, everything, made_from }
}

// The history after Dee, a fourth relative, has made this request.
pub fn asking(history: History, request: Request) -> History {
  var next = history
  next.add(edit_for(history, "dee", request))
  next
}

// A real tree, in the model's terms.
pub fn pairs_shown(shown: Tree) -> Pairs {
  var pairs = Pairs { same: Set(), parent: Set() }
  for person in shown.people {
    for entry in person.entries {
      for other in person.entries { pairs.same.add((entry, other)) }
      for parent in person.parents.flat_map(at => shown.people[at].entries) {
        pairs.parent.add((parent, entry))
      }
    }
  }

  pairs
}

test "the generated histories have loops, withdrawals and edits that wait" {
  histories = [1, 2, 3, 4, 5, 6].flat_map(seed => tangle(seed, any_request).histories())
  expect histories.count(history => not Tree.of(history).set_aside.is_empty()) >= 5
  expect histories.count(history => not Tree.of(history).waiting.is_empty()) >= 1
  expect histories.count(history => not standing.withdrawals(history).is_empty()) >= 5
}

test "the generated quarrels have choices, and sets that were made with a value missing" {
  made =
    List.filled_by(30, seed => tangle(seed, any_quarrel)).flat_map(each => each.everything.edits)
  expect made.any(item => item.is_choice)
  expect made.any(item => item.overrides is some(record) and record.entries.size > 1)
  expect made.any(
    item => item.overrides is some(record)
      and not record.others.is_empty()
      and not record.up_to.is_empty()
  )
}

test "the generated removals take effect, wait, are canceled, and are held back in each way" {
  histories =
    List.filled_by(30, seed => tangle(seed, any_tidying)).flat_map(each => each.histories())
  lines = histories.flat_map(history => report.tree_lines(history) + report.log_lines(history))
  expect lines.any(line => line.contains("[removed by"))
  expect lines.any(line => line.contains("[canceled by"))
  expect lines.any(line => line.starts_with("Waiting") and line.contains(" remove "))
  for kind in [" set ", " link ", " merge "] {
    expect lines.any(line => line.contains("It would take away") and line.contains(kind))
  }
}
