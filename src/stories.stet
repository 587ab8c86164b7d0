// Makes up scripts in which relatives edit the same few people while everything goes wrong.
import random
import shlex
import ./disputes
import ./edits { Entry, Relative }
import ./history { History }
import ./script
import ./session { Session }
import ./simulator { Simulator }
import ./standing
import ./values

pub type RelativeCount = u32 where it >= 1

pub data Plot { seed: Int, relatives: RelativeCount, steps: Size }

const relative_names: List<Text> = ["ann", "bo", "cy", "dee", "ed", "flo"]
const given_names: List<Text> = ["Ada", "Tom", "May", "John", "Edith", "Will", "Rose", "Sam"]
const surnames: List<Text> = ["Reed", "Hart", "Moss"]

// Edits go to the newest entries. With a wider choice, they'd seldom conflict in a large tree.
const busy_entries = 8

// Runs each line as it's made up, since the next depends on what the copies hold, and then passes
// it to `observe`. The story ends with every fault mended, and just enough time for all to agree.
pub fn tell<E>(plot: Plot, observe: fn(Str, Simulator) fails E) fails E {
  relatives = List.filled_by(plot.relatives, at => relative_name(at))
  var session = Session(plot.seed), rng = random.stream(plot.seed, 1)
  play(edit session, "relatives {relatives.join(" ")}", observe)
  play(edit session, any_network(edit rng), observe)
  for step in 0..plot.steps {
    line = any_line(edit rng, world_of(session), step)
    play(edit session, line, observe)
  }

  play(edit session, "network", observe)
  for name in relatives {
    play(edit session, "{name}: restart", observe)
    play(edit session, "{name}: online", observe)
  }

  // A node takes a tick to ask each of its peers, and the last answer takes two more to come.
  play(edit session, "wait {relatives.size + 1}", observe)
  play(edit session, "{relatives[0]}: show", observe)
}

fn relative_name(at: Size) -> Relative {
  round = at / relative_names.size
  name = relative_names[at % relative_names.size]
  if round == 0 { name } else { "{name}{round + 1}" }
}

fn world_of(session: Session) -> read Simulator {
  session.simulator else panic("a story names its relatives first")
}

fn play<E>(edit session: Session, line: Str, observe: fn(Str, Simulator) fails E) fails E {
  _ = session.run(script.parse(line) else panic("a story has no blank lines")) catch mistake {
    panic("a story has a mistake: {mistake.message}")
  }

  observe(line, world_of(session))
}

fn pick(edit rng: random.Rng, choices: [Text]) -> Text { choices[rng.below(choices.size)] }

fn any_network(edit rng: random.Rng) -> Text {
  "network loss={rng.between(0, 80)} repeat={rng.between(0, 50)} delay={rng.between(1, 10)}"
}

fn any_line(edit rng: random.Rng, world: Simulator, step: Size) -> Text {
  relative = pick(edit rng, world.relatives())
  match rng.below(100) {
    0..=1 => return any_network(edit rng)
    2..=21 => return "wait {rng.between(1, 4)}"
    else => {}
  }

  held = world.history(relative) else return "{relative}: restart"
  action = match rng.below(100) {
    0..=2 => "crash"
    3..=6 => "crash saving {rng.between(0, 5) * 20}"
    7..=14 => if world.network.is_online(relative) { "offline" } else { "online" }
    else => any_request(edit rng, held, step)
  }

  "{relative}: {action}"
}

fn any_request(edit rng: random.Rng, held: History, step: Size) -> Text {
  var entries = List<Entry>(), undos = List<Text>()
  for item in standing.of(held) {
    match item.change {
      :add(entry, _) => entries.push(entry)
      :link(parent, child) => undos.push("unlink {parent} {child}")
      :merge(first, second) => undos.push("separate {first} {second}")
      :set(_, _, _) | :unlink(_, _, _) | :separate(_, _, _) | :remove(_) => {}
    }
  }

  if entries.size < 2 or rng.below(100) < 15 {
    return "add p{step} '{pick(edit rng, given_names)} {pick(edit rng, surnames)}'"
  }

  pair = rng.sample(entries.last_items(busy_entries), 2)
  match rng.below(100) {
    0..=19 if not undos.is_empty() => pick(edit rng, undos.last_items(busy_entries))
    20..=27 if any_choice(edit rng, held, pair[0]) is some(choice) => choice
    0..=34 => "set {pair[0]} {pick(edit rng, ["born", "died"])} {rng.between(1850, 1950)}"
    35..=79 => "link {pair[0]} {pair[1]}"
    else => "merge {pair[0]} {pair[1]}"
  }
}

// Settles one of the person's disputes, if they have any.
fn any_choice(edit rng: random.Rng, held: History, entry: Entry) -> Text? {
  var choices = List<Text>()
  for field in ["name", "born", "died"] {
    for value in disputes.disputed(values.of_person(held, entry, field)) {
      choices.push(shlex.join(["choose", entry, field, value.text]))
    }
  }

  if choices.is_empty() { none } else { pick(edit rng, choices) }
}
