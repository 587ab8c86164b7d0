// Compares the tree with a slow, plain model of the rules, on histories that three relatives make
// by editing a few entries and passing single edits to each other in any order.
import random
import ./disputes
import ./edits { Change, Edit, EditId }
import ./history { History }
import ./report
import ./requests { Refusal, Request, edit_for }
import ./samples { history_of }
import ./session { Session }
import ./tree { Fact, Tree }

const relatives: List<Text> = ["ann", "bo", "cy"]
const tags: List<Text> = ["x", "y"]
const all_entries: List<Text> = relatives.flat_map(relative => tags.map(tag => "{relative}/{tag}"))

fn pick(edit rng: random.Rng, choices: [Text]) -> Text { choices[rng.below(choices.size)] }

fn any_request(edit rng: random.Rng) -> Request {
  a = pick(edit rng, all_entries)
  b = pick(edit rng, all_entries)
  match rng.below(10) {
    0 | 1 => :set(a, pick(edit rng, ["name", "born"]), pick(edit rng, ["", "1", "2", "3"]))
    2..=5 => :link(a, b)
    6 => :unlink(a, b)
    7 | 8 => :merge(a, b)
    else => :separate(a, b)
  }
}

data Tangle {
  histories: List<History>,            // The three copies, and a fourth that has everything.
  made_from: Map<EditId, List<Edit>>,  // What each edit's author held.
}

fn tangled_histories(seed: Int) -> List<History> { tangle(seed, any_request).histories }

fn tangle(seed: Int, next_request: fn(edit random.Rng) -> Request) -> Tangle {
  var rng = random.new(seed), copies = List.filled(3, History()), everything = History()
  var made_from = Map<EditId, List<Edit>>()
  for round in 0..14 {
    for at, author in relatives {
      request: Request = if round < tags.size {
        :add(tags[round], tags[round])
      } else {
        next_request(edit rng)
      }

      made = edit_for(copies[at], author, request) catch _ { continue }
      made_from[made.id] = copies[at].edits
      copies[at].add(made)
      everything.add(made)
    }

    // Most of the entries spread early on, and later edits spread slowly.
    for _ in 0..if round == 1 { 40 } else { 3 } {
      copies[rng.below(3)].add(everything.edits[rng.below(everything.edits.size)])
    }
  }

  Tangle { histories: copies + [everything], made_from }
}

// Pairs of entries: those that are one person, and those where the first is a parent of the second.
data Pairs { same: Set<(Text, Text)>, parent: Set<(Text, Text)> }

fn chained(a: Set<(Text, Text)>, b: Set<(Text, Text)>) -> Set<(Text, Text)> {
  var pairs = Set<(Text, Text)>()
  for (from, middle) in a {
    for (start, to) in b {
      if middle == start { pairs.add((from, to)) }
    }
  }

  pairs
}

fn closure(pairs: Set<(Text, Text)>) -> Set<(Text, Text)> {
  wider = pairs.union(chained(pairs, pairs))
  if wider.size == pairs.size { wider } else { closure(wider) }
}

fn pairs_from(entries: [Text], in_effect: [Edit]) -> Pairs {
  var merges = Set.of(entries.map(entry => (entry, entry))), links = Set<(Text, Text)>()
  for item in in_effect {
    if item.change is :merge(a, b) { merges.extend([(a, b), (b, a)]) }
    if item.change is :link(a, b) { links.add((a, b)) }
  }

  same = closure(merges)
  Pairs { same, parent: chained(chained(same, links), same) }
}

fn Pairs.has_loop(self) -> Bool { closure(@parent).any(((a, b)) => a == b) }

data Model {
  entries: List<Text>,
  in_effect: List<Edit>,
  set_aside: List<EditId>,
  waiting: List<EditId>,
}

fn model_of(held: [Edit]) -> Model {
  var model = Model { entries: [], in_effect: [], set_aside: [], waiting: [] }
  var withdrawn = List<EditId>()
  for item in held {
    if item.change is :add(entry, _) { model.entries.push(entry) }
    if item.change is :unlink(_, _, ids) | :separate(_, _, ids) { withdrawn.extend(ids) }
  }

  for item in held.sorted_by(each => (each.time, each.id.author[..])) {
    if withdrawn.has(item.id) { continue }
    needed: List<Text> = match item.change {
      :set(entry, _, _) | :remove(entry) => [entry]
      :link(a, b) | :merge(a, b) => [a, b]
      else => []
    }

    if not needed.all(entry => model.entries.has(entry)) {
      model.waiting.push(item.id)
    } else if needed.size == 2 and pairs_from(model.entries, model.in_effect + [item]).has_loop() {
      model.set_aside.push(item.id)
    } else {
      model.in_effect.push(item)
    }
  }

  model
}

fn Model.detail(self, pairs: Pairs, entry: Text, field: Str) -> Text {
  var latest = ""
  for item in @in_effect {
    match item.change {
      :add(to, name) if field == "name" and pairs.same.has((to, entry)) => latest = name
      :set(to, which, value) if field == which and pairs.same.has((to, entry)) => latest = value
      else => {}
    }
  }

  latest
}

fn pairs_shown(shown: Tree) -> Pairs {
  var pairs = Pairs { same: Set(), parent: Set() }
  for person in shown.people {
    for entry in person.entries {
      for other in person.entries { pairs.same.add((entry, other)) }
      for parent in person.parents.flat_map(at => shown.people[at].entries) {
        pairs.parent.add((parent, entry))
      }
    }
  }

  pairs
}

test "the tree agrees with the model" (seed: Int) {
  for history in tangled_histories(seed) {
    shown = Tree.of(history)
    model = model_of(history.edits)
    pairs = pairs_from(model.entries, model.in_effect)
    expect pairs_shown(shown) == pairs
    expect shown.set_aside.map(aside => aside.id) == model.set_aside
    expect shown.waiting == model.waiting
    for entry in model.entries {
      person = shown.person(entry) else panic("{entry} is missing")
      expect person.entries.has(entry)
      for field in ["name", "born"] {
        expect person.detail(field) == model.detail(pairs, entry, field)
      }
    }
  }
}

fn Model.members(self, pairs: Pairs, entry: Text) -> List<Text> {
  @entries.filter(other => pairs.same.has((entry, other)))
}

fn Model.title(self, pairs: Pairs, entry: Text) -> Text {
  name = @detail(pairs, entry, "name")
  "{if name == "" { "Unnamed" } else { name }} ({@members(pairs, entry).join(" = ")})"
}

// Each line that's printed about a person, with the title that it comes under.
fn Model.printed(self, replacements: Set<(EditId, EditId)>) -> List<(Text, Text)> {
  pairs = pairs_from(@entries, @in_effect)
  people = @entries.filter(entry => @members(pairs, entry)[0] == entry)
  var lines = List<(Text, Text)>()
  for entry in people {
    title = @title(pairs, entry)
    lines.push((title, title))
    born = @detail(pairs, entry, "born")
    if born != "" { lines.push((title, "  born: {born}")) }
    for (field, open) in @disputes(pairs, replacements, entry) {
      var texts = List<Text>()
      for given in open {
        _ = texts.push_unique(if given.text == "" { "''" } else { given.text })
      }

      lines.push((title, "  Disputed {field}: {texts.join(" or ")}"))
    }

    for other in people {
      if pairs.parent.has((other, entry)) {
        lines.push((title, "  parent: {@title(pairs, other)}"))
      }

      if pairs.parent.has((entry, other)) { lines.push((title, "  child: {@title(pairs, other)}")) }
    }
  }

  lines
}

test "show prints the model's people, details, disputes and links, and no others" (seed: Int) {
  tangled = tangle(seed, any_request)
  history = tangled.histories[3]
  model = model_of(history.edits)
  lines = report.tree_lines(history)
  var printed = List<(Text, Text)>(), title = ""
  for line in lines {
    if line.starts_with("Set aside: ") { break }
    if not line.starts_with(" ") { title = line }
    printed.push((title, line))
  }

  expect printed.sorted() == model.printed(tangled.replacements()).sorted()
  headings = lines.filter(line => line.starts_with("Set aside: "))
  expect headings.size == model.set_aside.size
  for at, id in model.set_aside { expect headings[at].starts_with("Set aside: {id} ") }
}

fn is_stated_by(fact: Fact, item: Edit) -> Bool {
  item.id == fact.source and match fact.bond {
    :parent_of => item.change == :link(fact.from, fact.to)
    :same_as =>
      item.change == :merge(fact.from, fact.to) or item.change == :merge(fact.to, fact.from)
  }
}

test "each reason is a real loop, of the edit itself and edits that are in effect" (seed: Int) {
  history = tangled_histories(seed)[3]
  in_effect = model_of(history.edits).in_effect
  for aside in Tree.of(history).set_aside {
    ring = aside.ring
    expect ring[0].source == aside.id and history.edits.any(item => is_stated_by(ring[0], item))
    expect ring[1..].all(fact => in_effect.any(item => is_stated_by(fact, item)))
    expect ring.any(fact => fact.bond == :parent_of)
    for at, fact in ring { expect fact.to == ring[(at + 1) % ring.size].from }
  }
}

fn asking(history: History, request: Request) -> History {
  var next = history
  next.add(edit_for(history, "dee", request))
  next
}

test "a link or a merge is refused just when it would close a loop" (seed: Int) {
  history = tangled_histories(seed)[3]
  model = model_of(history.edits)
  a = all_entries[seed.floor_mod(all_entries.size)]
  for b in all_entries.filter(entry => entry != a) {
    for (request, change) in [
      (Request.link(a, b), Change.link(a, b)),
      (:merge(a, b), :merge(a, b)),
    ] {
      made = history.next_edit("dee", change)
      if pairs_from(model.entries, model.in_effect + [made]).has_loop() {
        expect edit_for(history, "dee", request) fails :would_loop(_)
      } else {
        expect edit_for(history, "dee", request) == made
      }
    }
  }
}

test "an unlink withdraws every link from the parent to the child, and no other" (seed: Int) {
  history = tangled_histories(seed)[3]
  model = model_of(history.edits)
  same = pairs_from(model.entries, model.in_effect).same
  live = history.edits.filter(item => model.in_effect.has(item) or model.set_aside.has(item.id))
  for a in all_entries {
    for b in all_entries {
      links = if same.has((a, b)) {
        live.filter(item => item.change == :link(a, b))
      } else {
        live.filter(
          item => item.change is :link(from, to) and same.has((from, a)) and same.has((to, b))
        )
      }

      if links.is_empty() {
        expect edit_for(history, "dee", :unlink(a, b)) fails Refusal.not_linked(a, b)
      } else {
        expect edit_for(history, "dee", :unlink(a, b)).change
          == :unlink(a, b, links.map(item => item.id))
      }
    }
  }
}

test "any two entries of a person can be separated" (seed: Int) {
  for history in tangled_histories(seed) {
    for (a, b) in pairs_shown(Tree.of(history)).same {
      if a < b {
        expect not pairs_shown(Tree.of(asking(history, :separate(a, b)))).same.has((a, b))
      }
    }
  }
}

test "merging two people and separating them leaves everyone as they were" (seed: Int) {
  history = tangled_histories(seed)[3]
  before = Tree.of(history)
  for a in all_entries {
    for b in all_entries {
      if before.person_of[a] >= before.person_of[b] { continue }
      merged = asking(history, :merge(a, b)) catch :would_loop(_) { continue }
      expect Tree.of(merged).people.size == before.people.size - 1
      expect Tree.of(asking(merged, :separate(a, b))).people == before.people
    }
  }
}

test "the generated histories have loops, withdrawals and edits that wait" {
  histories = [1, 2, 3, 4, 5, 6].flat_map(seed => tangled_histories(seed))
  expect histories.count(history => not Tree.of(history).set_aside.is_empty()) >= 5
  expect histories.count(history => not Tree.of(history).waiting.is_empty()) >= 1
  expect histories.count(history => not history.withdrawals().is_empty()) >= 5
}

// Three relatives who have twice made clashing edits, and then exchanged them.
fn tangled_session(seed: Int) -> Session {
  var session = Session(seed), rng = random.new(seed)
  _ = session.run(:relatives(relatives))
  for name in relatives {
    for tag in tags { _ = session.run(:act(name, :ask(:add(tag, tag)))) }
  }

  _ = session.run(:settle)
  for _ in 0..2 {
    for _ in 0..15 {
      _ = session.run(:act(pick(edit rng, relatives), :ask(any_request(edit rng))))
    }

    _ = session.run(:settle)
  }

  session
}

fn held_by_ann(session: Session) -> List<Edit> {
  world = session.simulator else panic("the relatives have been named")
  held = world.history("ann") else panic("Ann's copy is running")
  held.edits
}

// What Ann is told below the confirmation of each undo that she could make next, with what the
// model says that it did to her other edits.
fn told_and_expected(seed: Int) -> List<(List<Text>, List<Text>)> {
  start = tangled_session(seed)
  held = held_by_ann(start)
  before = model_of(held)
  var answers = List<(List<Text>, List<Text>)>()
  for a in all_entries {
    for b in all_entries {
      for request in [Request.unlink(a, b), :separate(a, b)] {
        var session = copy start
        lines = session.run(:act("ann", :ask(request)))
        if held_by_ann(session) == held { continue }

        after = model_of(held_by_ann(session))
        var expected = List<Text>()
        for item in held.sorted_by(each => (each.time, each.id.author[..])) {
          if before.set_aside.has(item.id) and after.in_effect.has(item) {
            expected.push("  Now in effect: {report.edit_text(item)}")
          }

          if before.in_effect.has(item) and after.set_aside.has(item.id) {
            expected.push("  Now set aside: {report.edit_text(item)}")
          }
        }

        answers.push((copy lines[1..], expected))
      }
    }
  }

  answers
}

test "an undo tells its author just what it brought back or pushed aside, in order" (seed: Int) {
  for (told, expected) in told_and_expected(seed) { expect told == expected }
}

test "the generated undos bring edits back, push them aside, or do neither" {
  answers = [0, 1, 2, 3, 4, 5].flat_map(seed => told_and_expected(seed))
  expect answers.any(((_, expected)) => expected.is_empty())
  for kind in ["Now in effect", "Now set aside"] {
    expect answers.any(((_, expected)) => expected.any(line => line.contains(kind)))
  }
}

// Like any_request, but mostly about details.
fn any_quarrel(edit rng: random.Rng) -> Request {
  if rng.below(2) == 0 { return any_request(edit rng) }
  entry = pick(edit rng, all_entries)
  field = pick(edit rng, ["name", "born", "born"])
  text = pick(edit rng, ["", "1", "2"])
  if rng.below(4) == 0 { :choose(entry, field, text) } else { :set(entry, field, text) }
}

data Given { id: EditId, entry: Text, field: Text, text: Text }

fn given_by(item: Edit) -> Given? {
  match item.change {
    :add(entry, text) => Given { id: item.id, entry, field: "name", text }
    :set(entry, field, text) => Given { id: item.id, entry, field, text }
    else => none
  }
}

// The values of a detail for the person that the entry belongs to, in order of rank.
fn Model.values(self, pairs: Pairs, entry: Text, field: Str) -> List<Given> {
  @in_effect
    .filter_map(item => given_by(item))
    .filter(given => given.field == field and pairs.same.has((given.entry, entry)))
}

// Each set, paired with each value that it replaces. This goes by what the set's author held, and
// not by what the edit records.
fn Tangle.replacements(self) -> Set<(EditId, EditId)> {
  var replacements = Set<(EditId, EditId)>()
  for item in @histories[3].edits {
    :set(entry, field, _) = item.change else continue
    model = model_of(@made_from[item.id])
    pairs = pairs_from(model.entries, model.in_effect)
    for given in model.values(pairs, entry, field) { replacements.add((item.id, given.id)) }
  }

  replacements
}

test "a set replaces the values that its author had for that person, and no others" (seed: Int) {
  tangled = tangle(seed, any_quarrel)
  replacements = tangled.replacements()
  all_edits = tangled.histories[3].edits
  for item in all_edits {
    for given in all_edits.filter_map(other => given_by(other)) {
      expect (given_by(item)?.field == given.field and item.has_seen(given.entry, given.id))
        == replacements.has((item.id, given.id))
    }
  }
}

// Each disputed detail of the entry's person, with its open values.
fn Model.disputes(
  self,
  pairs: Pairs,
  replacements: Set<(EditId, EditId)>,
  entry: Text,
) -> List<(Text, List<Given>)> {
  var found = List<(Text, List<Given>)>()
  for field in ["name", "born"] {
    all = @values(pairs, entry, field)
    open = all.filter(given => not all.any(other => replacements.has((other.id, given.id))))
    if Set.of(open.map(given => given.text)).size > 1 { found.push((field, open)) }
  }

  found
}

test "every copy has the model's disputes, whichever edits it's missing" (seed: Int) {
  tangled = tangle(seed, any_quarrel)
  replacements = tangled.replacements()
  for history in tangled.histories {
    shown = Tree.of(history)
    found = disputes.of_people(history, shown)
    model = model_of(history.edits)
    pairs = pairs_from(model.entries, model.in_effect)
    log = report.log_lines(history)
    var disputed_count = 0
    for at, person in shown.people {
      expected = model.disputes(pairs, replacements, person.entries[0])
      expect found[at].map(dispute => (dispute.field, dispute.open.map(detail => detail.source)))
        == expected.map(((field, open)) => (field, open.map(given => given.id)))
      for (field, open) in expected {
        latest = open[open.size - 1]
        for given in open.filter(each => each.text != latest.text) {
          remark = "[{field} disputed by {latest.id}]"
          expect log.any(line => line.starts_with("{given.id} ") and line.ends_with(remark))
          disputed_count += 1
        }
      }
    }

    expect log.count(line => line.contains(" disputed by ")) == disputed_count
  }
}

// What the log should say of a value that nothing has removed. `all` has that person's values of
// that detail.
fn remark_on(given: Given, all: [Given], replacements: Set<(EditId, EditId)>) -> Text {
  if all.last_where(other => replacements.has((other.id, given.id))) is some(other) {
    return " [{given.field} replaced by {other.id}]"
  }

  latest = all[all.size - 1]
  if given.text == latest.text { "" } else { " [{given.field} disputed by {latest.id}]" }
}

test "every copy's log says what the model does of each value" (seed: Int) {
  tangled = tangle(seed, any_quarrel)
  replacements = tangled.replacements()
  for history in tangled.histories {
    model = model_of(history.edits)
    pairs = pairs_from(model.entries, model.in_effect)
    for at, line in report.log_lines(history) {
      item = history.edits[at]
      if given_by(item) is some(given) and model.in_effect.has(item) {
        all = model.values(pairs, given.entry, given.field)
        expect line == report.edit_text(item) + remark_on(given, all, replacements)
      } else {
        expect not line.contains("replaced by")
      }
    }
  }
}

test "a choice is a set on the latest entry that has that open value, or is refused" (seed: Int) {
  tangled = tangle(seed, any_quarrel)
  replacements = tangled.replacements()
  history = tangled.histories[seed.floor_mod(4)]
  model = model_of(history.edits)
  pairs = pairs_from(model.entries, model.in_effect)
  for entry in model.entries {
    found = Map.of_pairs(model.disputes(pairs, replacements, entry))
    for field in ["name", "born"] {
      for text in ["", "1", "2", "x"] {
        request = Request.choose(entry, field, text)
        if not found.has(field) {
          expect edit_for(history, "dee", request) fails Refusal.not_disputed(entry, field)
        } else if found[field].last_where(given => given.text == text) is some(given) {
          as_set = edit_for(history, "dee", :set(given.entry, field, text))
          expect edit_for(history, "dee", request) == Edit { ..as_set, is_choice: true }
          expect not asking(history, request).disputes_over(entry, field)
        } else {
          expect edit_for(history, "dee", request) fails Refusal.not_a_disputed_value
        }
      }
    }
  }
}

fn History.disputes_over(self, entry: Str, field: Str) -> Bool {
  shown = Tree.of(self)
  disputes.of_people(self, shown)[shown.person_of[entry]].any(dispute => dispute.field == field)
}

test "the generated quarrels have choices, and sets that were made with a value missing" {
  made =
    List.filled_by(30, seed => tangle(seed, any_quarrel)).flat_map(each => each.histories[3].edits)
  expect made.any(item => item.is_choice)
  expect made.any(item => item.replaces is some(seen) and seen.entries.size > 1)
  expect made.any(
    item => item.replaces is some(seen) and not seen.others.is_empty() and not seen.up_to.is_empty()
  )
}

// Like any_request, but with removals, and few enough links and merges to allow them.
fn any_tidying(edit rng: random.Rng) -> Request {
  if rng.below(5) == 0 { :remove(pick(edit rng, all_entries)) } else { any_quarrel(edit rng) }
}

fn is_tied(held: [Edit], entry: Text) -> Bool {
  held.any(item => {
    item.change is :link(a, b) | :merge(a, b)
      and (a == entry or b == entry)
      and not held.any(
        undo => undo.change is :unlink(_, _, ids) | :separate(_, _, ids) and ids.has(item.id)
      )
  })
}

// Whether the edit is a removal, and someone who had it, not yet canceled, has set a detail of
// its entry, separated it or withdrawn one of its links.
fn Tangle.is_canceled(self, held: [Edit], item: Edit) -> Bool {
  item.change is :remove(entry) and held.any(later => {
    had = @made_from[later.id]
    is_kept = match later.change {
      :set(named, _, _) => named == entry
      :separate(a, b, _) => a == entry or b == entry
      :unlink(_, _, ids) => had.any(link => {
        ids.has(link.id) and link.change is :link(a, b) and (a == entry or b == entry)
      })
      else => false
    }

    is_kept and had.has(item) and not @is_canceled(had, item)
  })
}

test "every copy marks just the model's canceled removals, whichever edits it's missing" (
  seed: Int,
) {
  tangled = tangle(seed, any_tidying)
  for history in tangled.histories {
    for at, line in report.log_lines(history) {
      expect line.contains("[canceled by") == tangled.is_canceled(history.edits, history.edits[at])
    }
  }
}

// The entries that a removal names, and that can go without a link, a merge or a value being lost
// unseen. This too goes by what each edit's author held.
fn Tangle.gone(self, held: [Edit]) -> List<Text> {
  model_of(held).entries.filter(entry => {
    own = held.filter_map(item => given_by(item)).filter(given => given.entry == entry)
    removals = held
      .filter(item => item.change == :remove(entry) and not @is_canceled(held, item))
      .map(item => item.id)
    not removals.is_empty() and not is_tied(held, entry) and own.all(given => {
      rivals = own.filter(other => other.field == given.field).map(other => other.id)
      (removals + rivals).any(id => @made_from[id].any(had => had.id == given.id))
    })
  })
}

test "every copy shows what it would without removals, but for the entries that are gone" (
  seed: Int,
) {
  tangled = tangle(seed, any_tidying)
  for history in tangled.histories {
    gone = tangled.gone(history.edits)
    shown = Tree.of(history)
    unremoved = history_of(history.edits.filter(item => item.change is not :remove(_)))
    whole = Tree.of(unremoved)
    expect shown.person_of.keys() == whole.person_of.keys().filter(entry => not gone.has(entry))
    expect pairs_shown(shown).parent == pairs_shown(whole).parent
    expect shown.set_aside == whole.set_aside
    expect shown.waiting
      == model_of(
        history.edits.filter(item => not tangled.is_canceled(history.edits, item))
      ).waiting
    for entry, at in shown.person_of {
      expect shown.people[at].details == whole.person(entry)?.details
      expect disputes.of_people(history, shown)[at]
        == disputes.of_people(unremoved, whole)[whole.person_of[entry]]
    }

    for at, line in report.log_lines(history) {
      if given_by(history.edits[at]) is some(given) and gone.has(given.entry) {
        removals = history.edits.filter(item => item.change == :remove(given.entry))
        expect removals.last_where(item => not tangled.is_canceled(history.edits, item))
            is some(latest)
          and line.ends_with("[removed by {latest.id}]")
      } else {
        expect not line.contains("removed by")
      }
    }
  }
}

test "a removal is refused for the first reason that applies, or takes just its entry" (seed: Int) {
  tangled = tangle(seed, any_tidying)
  for history in tangled.histories {
    gone = tangled.gone(history.edits)
    entries = model_of(history.edits).entries
    for entry in all_entries {
      if not entries.has(entry) {
        expect asking(history, :remove(entry)) fails Refusal.unknown_entry(entry)
      } else if gone.has(entry) {
        expect asking(history, :remove(entry)) fails Refusal.removed_entry(entry)
      } else if is_tied(history.edits, entry) {
        expect asking(history, :remove(entry)) fails Refusal.still_tied(entry)
      } else {
        expect Tree.of(asking(history, :remove(entry))).person_of.keys()
          == entries.filter(other => other != entry and not gone.has(other))
      }
    }
  }
}

test "a separation takes no entry out of the tree, whatever removals were held back" (seed: Int) {
  for history in tangle(seed, any_tidying).histories {
    before = Tree.of(history)
    for (a, b) in pairs_shown(before).same {
      if a != b {
        expect Tree.of(asking(history, :separate(a, b))).person_of.keys() == before.person_of.keys()
      }
    }
  }
}

// Each edit that Dee could make next by a request that names this entry first, other than `remove`.
fn next_edits(history: History, entry: Text) -> List<Edit> {
  var asked: List<Request> = [:add("x", "x"), :set(entry, "name", "x"), :set(entry, "born", "")]
  for text in ["", "1", "2", "x", "y"] {
    asked.extend([:choose(entry, "name", text), :choose(entry, "born", text)])
  }

  for other in all_entries {
    asked.extend([:link(entry, other), :merge(entry, other)])
    asked.extend([:unlink(entry, other), :separate(entry, other)])
  }

  asked.filter_map(request => some(edit_for(history, "dee", request)) catch _ { none })
}

test "no request but remove takes an entry out of its author's tree" (seed: Int) {
  history = tangle(seed, any_tidying).histories[seed.floor_mod(4)]
  before = Tree.of(history).person_of.keys()
  for made in all_entries.flat_map(entry => next_edits(history, entry)) {
    after = Tree.of(history_of(history.edits + [made])).person_of
    expect before.filter(entry => not after.has(entry)) == []
  }
}

test "a confirmation ends with just the removals that its edit canceled, in order" (seed: Int) {
  history = tangle(seed, any_tidying).histories[seed.floor_mod(4)]
  old_log = report.log_lines(history)
  for made in all_entries.flat_map(entry => next_edits(history, entry)) {
    after = history_of(history.edits + [made])
    new_log = report.log_lines(after)
    var expected = List<Text>()
    for at, item in history.edits {
      if new_log[at].contains("[canceled by") and not old_log[at].contains("[canceled by") {
        expected.push("  Now canceled: {report.edit_text(item)}")
      }
    }

    told = report.confirmation_lines(after, made)
    expect told.last_items(expected.size) == expected
    expect told.count(line => line.contains("Now canceled")) == expected.size
  }
}

test "the generated removals take effect, wait, are canceled, and are held back in each way" {
  histories = List.filled_by(30, seed => tangle(seed, any_tidying)).flat_map(each => each.histories)
  lines = histories.flat_map(history => report.tree_lines(history) + report.log_lines(history))
  expect lines.any(line => line.contains("[removed by"))
  expect lines.any(line => line.contains("[canceled by"))
  expect lines.any(line => line.starts_with("Waiting") and line.contains(" remove "))
  for kind in [" set ", " link ", " merge "] {
    expect lines.any(line => line.contains("It would take away") and line.contains(kind))
  }
}
