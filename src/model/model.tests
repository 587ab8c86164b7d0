// A slow, plain model of the rules, which calls none of the code that it checks. It works out the
// tree, then the disputes and what's printed of them, and then the removals. The other files in
// this folder compare the program with it, on the histories that tangles.tests makes.
import ../edits { Edit, EditId }
import ../history { History }

// The edits that some relatives made, and which of them each has heard of.
pub data Tangle {
  copies: List<History>,
  everything: History,                 // What a copy will hold once it has caught up.
  made_from: Map<EditId, List<Edit>>,  // What each edit's author held.
}

pub fn Tangle.histories(self) -> List<History> { @copies + [@everything] }

// One of the histories, for a test that's too slow to try them all.
pub fn Tangle.history_for(self, seed: Int) -> History {
  @histories()[seed.floor_mod(@copies.size + 1)]
}

// Pairs of entries: those that are one person, and those where the first is a parent of the second.
pub data Pairs { same: Set<(Text, Text)>, parent: Set<(Text, Text)> }

fn chained(a: Set<(Text, Text)>, b: Set<(Text, Text)>) -> Set<(Text, Text)> {
  var pairs = Set<(Text, Text)>()
  for (from, middle) in a {
    for (start, to) in b {
      if middle == start { pairs.add((from, to)) }
    }
  }

  pairs
}

fn closure(pairs: Set<(Text, Text)>) -> Set<(Text, Text)> {
  wider = pairs.union(chained(pairs, pairs))
  if wider.size == pairs.size { wider } else { closure(wider) }
}

pub fn pairs_from(entries: [Text], in_effect: [Edit]) -> Pairs {
  var merges = Set.of(entries.map(entry => (entry, entry))), links = Set<(Text, Text)>()
  for item in in_effect {
    if item.change is :merge(a, b) { merges.extend([(a, b), (b, a)]) }
    if item.change is :link(a, b) { links.add((a, b)) }
  }

  same = closure(merges)
  Pairs { same, parent: chained(chained(same, links), same) }
}

pub fn Pairs.has_loop(self) -> Bool { closure(@parent).any(((a, b)) => a == b) }

pub data Model {
  entries: List<Text>,
  in_effect: List<Edit>,
  set_aside: List<EditId>,
  waiting: List<EditId>,
}

pub fn model_of(held: [Edit]) -> Model {
  var model = Model { entries: [], in_effect: [], set_aside: [], waiting: [] }
  var withdrawn = List<EditId>()
  for item in held {
    if item.change is :add(entry, _) { model.entries.push(entry) }
    if item.change is :unlink(_, _, ids) | :separate(_, _, ids) { withdrawn.extend(ids) }
  }

  for item in held.sorted_by(each => (each.time, each.id.author[..])) {
    if withdrawn.has(item.id) { continue }
    needed: List<Text> = match item.change {
      :set(entry, _, _) | :remove(entry) => [entry]
      :link(a, b) | :merge(a, b) => [a, b]
      else => []
    }

    if not needed.all(entry => model.entries.has(entry)) {
      model.waiting.push(item.id)
    } else if needed.size == 2 and pairs_from(model.entries, model.in_effect + [item]).has_loop() {
      model.set_aside.push(item.id)
    } else {
      model.in_effect.push(item)
    }
  }

  model
}

pub fn Model.pairs(self) -> Pairs { pairs_from(@entries, @in_effect) }

pub fn Model.detail(self, pairs: Pairs, entry: Text, field: Str) -> Text {
  var latest = ""
  for item in @in_effect {
    match item.change {
      :add(to, name) if field == "name" and pairs.same.has((to, entry)) => latest = name
      :set(to, which, value) if field == which and pairs.same.has((to, entry)) => latest = value
      else => {}
    }
  }

  latest
}

fn Model.members(self, pairs: Pairs, entry: Text) -> List<Text> {
  @entries.filter(other => pairs.same.has((entry, other)))
}

fn Model.title(self, pairs: Pairs, entry: Text) -> Text {
  name = @detail(pairs, entry, "name")
  "{if name == "" { "Unnamed" } else { name }} ({@members(pairs, entry).join(" = ")})"
}

pub data Given { id: EditId, entry: Text, field: Text, text: Text }

pub fn given_by(item: Edit) -> Given? {
  match item.change {
    :add(entry, text) => Given { id: item.id, entry, field: "name", text }
    :set(entry, field, text) => Given { id: item.id, entry, field, text }
    else => none
  }
}

// The values of a detail for the person that the entry belongs to, in order of rank.
pub fn Model.values(self, pairs: Pairs, entry: Text, field: Str) -> List<Given> {
  @in_effect
    .filter_map(item => given_by(item))
    .filter(given => given.field == field and pairs.same.has((given.entry, entry)))
}

// Each set, paired with each value that it replaces. This goes by what the set's author held, and
// not by what the edit records.
pub fn Tangle.replacements(self) -> Set<(EditId, EditId)> {
  var replacements = Set<(EditId, EditId)>()
  for item in @everything.edits {
    :set(entry, field, _) = item.change else continue
    model = model_of(@made_from[item.id])
    pairs = model.pairs()
    for given in model.values(pairs, entry, field) { replacements.add((item.id, given.id)) }
  }

  replacements
}

// Each disputed detail of the entry's person, with its open values.
pub fn Model.disputes(
  self,
  pairs: Pairs,
  replacements: Set<(EditId, EditId)>,
  entry: Text,
) -> List<(Text, List<Given>)> {
  var found = List<(Text, List<Given>)>()
  for field in ["name", "born"] {
    all = @values(pairs, entry, field)
    open = all.filter(given => not all.any(other => replacements.has((other.id, given.id))))
    if Set.of(open.map(given => given.text)).size > 1 { found.push((field, open)) }
  }

  found
}

// What the log should say of a value that nothing has removed. `all` has that person's values of
// that detail.
pub fn remark_on(given: Given, all: [Given], replacements: Set<(EditId, EditId)>) -> Text {
  if all.last_where(other => replacements.has((other.id, given.id))) is some(other) {
    return " [{given.field} replaced by {other.id}]"
  }

  latest = all[all.size - 1]
  if given.text == latest.text { "" } else { " [{given.field} disputed by {latest.id}]" }
}

// Each line that's printed about a person, with the title that it comes under.
pub fn Model.printed(self, replacements: Set<(EditId, EditId)>) -> List<(Text, Text)> {
  pairs = @pairs()
  people = @entries.filter(entry => @members(pairs, entry)[0] == entry)
  var lines = List<(Text, Text)>()
  for entry in people {
    title = @title(pairs, entry)
    lines.push((title, title))
    born = @detail(pairs, entry, "born")
    if born != "" { lines.push((title, "  born: {born}")) }
    for (field, open) in @disputes(pairs, replacements, entry) {
      var texts = List<Text>()
      for given in open {
        _ = texts.push_unique(if given.text == "" { "''" } else { given.text })
      }

      lines.push((title, "  Disputed {field}: {texts.join(" or ")}"))
    }

    for other in people {
      if pairs.parent.has((other, entry)) {
        lines.push((title, "  parent: {@title(pairs, other)}"))
      }

      if pairs.parent.has((entry, other)) { lines.push((title, "  child: {@title(pairs, other)}")) }
    }
  }

  lines
}

pub fn is_tied(held: [Edit], entry: Text) -> Bool {
  held.any(item => {
    item.change is :link(a, b) | :merge(a, b)
      and (a == entry or b == entry)
      and not held.any(
        undo => undo.change is :unlink(_, _, ids) | :separate(_, _, ids) and ids.has(item.id)
      )
  })
}

// Whether the edit is a removal, and someone who had it, not yet canceled, has set a detail of
// its entry, separated it or withdrawn one of its links.
pub fn Tangle.is_canceled(self, held: [Edit], item: Edit) -> Bool {
  item.change is :remove(entry) and held.any(later => {
    had = @made_from[later.id]
    is_kept = match later.change {
      :set(named, _, _) => named == entry
      :separate(a, b, _) => a == entry or b == entry
      :unlink(_, _, ids) => had.any(link => {
        ids.has(link.id) and link.change is :link(a, b) and (a == entry or b == entry)
      })
      else => false
    }

    is_kept and had.has(item) and not @is_canceled(had, item)
  })
}

// The entries that a removal names, and that can go without a link, a merge or a value being lost
// unseen. This too goes by what each edit's author held.
pub fn Tangle.gone(self, held: [Edit]) -> List<Text> {
  model_of(held).entries.filter(entry => {
    own = held.filter_map(item => given_by(item)).filter(given => given.entry == entry)
    removals = held
      .filter(item => item.change == :remove(entry) and not @is_canceled(held, item))
      .map(item => item.id)
    not removals.is_empty() and not is_tied(held, entry) and own.all(given => {
      rivals = own.filter(other => other.field == given.field).map(other => other.id)
      (removals + rivals).any(id => @made_from[id].any(had => had.id == given.id))
    })
  })
}
