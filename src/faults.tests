// Copies that break a rule, to show that `check` would notice.
import ./audit { Copies }
import ./disputes { Dispute }
import ./edits { Edit }
import ./history { History }
import ./samples { history_of, id }
import ./tree { Tree }

// Only Bo's copy has the fault.
pub type Fault =
  | deaf                 // It never gets anyone else's edits.
  | reorders             // It lists its newest entry first, in a tree that's otherwise right.
  | drops_links          // It shows no link, and sets none aside.
  | invents_loops        // It sets a link aside because of one that nobody made.
  | ignores_separations  // It still shows the merges that they withdraw.
  | hides_disputes       // It shows only the latest value.
  | reverses_disputes    // It lists the right values, newest first.

pub shared type FaultyCopies { pub fault: Fault }

pub FaultyCopies is Copies {
  fn history(self, name: Str, held: History) -> History {
    if name != "bo" or @fault != :deaf { return held }
    history_of(held.edits.filter(item => item.id.author == "bo"))
  }

  fn tree(self, name: Str, held: History) -> Tree {
    Tree.of(if name == "bo" { history_of(misread(held.edits, @fault)) } else { held })
  }

  fn disputes(self, name: Str, held: History, shown: Tree) -> List<List<Dispute>> {
    var found = disputes.of_people(held, shown)
    if name != "bo" { return found }
    for edit of_person in found {
      if @fault == :hides_disputes { of_person.clear() }
      for edit dispute in of_person {
        if @fault == :reverses_disputes { dispute.open.reverse() }
      }
    }

    found
  }
}

// The edits that a faulty copy makes its tree from.
fn misread(held: [Edit], fault: Fault) -> List<Edit> {
  match fault {
    :deaf | :hides_disputes | :reverses_disputes => copy held
    :drops_links => held.filter(item => item.change is not :link(_, _))
    :ignores_separations => held.filter(item => item.change is not :separate(_, _, _))
    :invents_loops => {
      some(:link(a, b)) =
        held.first_where(item => item.change is :link(_, _))?.change else return copy held
      held + [Edit { id: id("ghost", 1), time: 0, change: :link(b, a) }]
    }
    :reorders => {
      newest = held.last_where(item => item.change is :add(_, _)) else return copy held
      held + [Edit { id: id("ghost", 1), time: 0, change: newest.change }]
    }
  }
}
