// Watches the copies from outside as a story runs, and fails with a Violation if a rule is broken.
import ./disputes { Dispute }
import ./edits { Edit, EditId, Relative }
import ./history { History }
import ./inspection
import ./stories { Plot }
import ./tree { Tree }

pub data Violation { line_number: Int, message: Text }

// What a set of runs went through, to show that they put the rules to the test.
pub data Tally {
  edits: Int = 0,
  set_aside: Int = 0,
  separations: Int = 0,
  crashes: Int = 0,
  lost_messages: Int = 0,
}

// How the audit reads a copy. No real copy breaks a rule, so tests provide ones that do.
pub port Copies {
  history(name: Str, held: History) -> History
  tree(name: Str, held: History) -> Tree
  disputes(name: Str, held: History, shown: Tree) -> List<List<Dispute>>
}

type RealCopies {}

RealCopies is Copies {
  fn history(self, _name: Str, held: History) -> History { held }
  fn tree(self, _name: Str, held: History) -> Tree { Tree.of(held) }

  fn disputes(self, _name: Str, held: History, shown: Tree) -> List<List<Dispute>> {
    disputes.of_people(held, shown)
  }
}

default Copies = RealCopies {}

// What a copy showed when it was last seen running.
type View { held: Set<EditId>, shown: Tree, disputed: List<List<Dispute>> }

type Audit {
  line_number: Int = 0,
  every_edit: Map<EditId, Edit> = Map(),
  replaced_by: Map<EditId, List<EditId>> = Map(),  // What sets replace, whatever they record.
  views: Map<Relative, View> = Map(),
}

pub fn check_story(plot: Plot, edit tally: Tally) {
  var audit = Audit {}, down = Set<Relative>(), lost = 0
  stories.tell(plot, (_, world) => {
    audit.line_number += 1
    for name in world.relatives() {
      if world.history(name) is some(held) {
        _ = down.swap_remove(name)
        audit.observe(name, Copies.history(name, held))
      } else if down.add(name) {
        tally.crashes += 1
      }
    }

    lost = world.network.traffic.lost
  })

  audit.check_all_caught_up()
  tally.edits += audit.every_edit.size
  tally.set_aside += audit.views.values()[0].shown.set_aside.size
  tally.separations += audit.every_edit.count((_, item) => item.change is :separate(_, _, _))
  tally.lost_messages += lost
}

fn Audit.violation(self, message: Str) -> Violation {
  Violation { line_number: @line_number, message }
}

fn Audit.observe(edit self, name: Relative, history: History) {
  new_edits = history.edits.filter(item => not @every_edit.has(item.id))
  for item in history.edits {
    if @every_edit.get_or_insert_by(item.id, () => item) != item {
      fail @violation("two edits are both {item.id}")
    }
  }

  held = Set.of(history.edits.map(item => item.id))
  if @views.get(name) is some(before) {
    if not held.has_all(before.held) { fail @violation("{name} has lost an edit") }
    if held.size == before.held.size { return }
  }

  shown = Copies.tree(name, history)
  inspection.check_tree(history.edits, shown.people, shown.set_aside) catch flaw {
    fail @violation("{name}'s tree {flaw.message}")
  }

  // An edit is first seen on its author's copy, before a merge that they hadn't seen can arrive.
  for item in new_edits {
    if item.change is :separate(a, b, _) and shown.person(a)?.entries == shown.person(b)?.entries {
      fail @violation("{item.id} leaves {a} and {b} merged")
    }

    if item.change is :set(_, _, _) {
      for id in inspection.values_before(history.edits, shown.people, item.id) {
        @replaced_by.get_or_insert(id, []).push(item.id)
      }
    }
  }

  disputed = Copies.disputes(name, history, shown)
  inspection.check_values(history.edits, shown.people, disputed, @replaced_by) catch flaw {
    fail @violation("{name}'s tree {flaw.message}")
  }

  for other, view in @views {
    if view.held == held and not look_alike(view.shown, shown) {
      fail @violation("{name} and {other} show different trees for the same edits")
    }

    if view.held == held and view.disputed != disputed {
      fail @violation("{name} and {other} show different disputes for the same edits")
    }
  }

  @views[name] = View { held, shown, disputed }
}

// A Tree has no `==`, since one of its fields is only for proofs.
fn look_alike(a: Tree, b: Tree) -> Bool {
  a.people == b.people
    and a.person_of == b.person_of
    and a.set_aside == b.set_aside
    and a.waiting == b.waiting
}

fn Audit.check_all_caught_up(self) {
  for name, view in @views {
    if view.held.size < @every_edit.size { fail @violation("{name} is still missing edits") }
  }
}
