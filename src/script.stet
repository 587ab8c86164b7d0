// The language that drives the simulator, which has one command on each line. README.md lists them.
import shlex
import ./disk { Percent }
import ./edits { Entry, Relative }
import ./network { Delay, Faults }
import ./requests { Request, entry_name }

pub type Command =
  | relatives(List<Relative>)
  | network(Faults)
  | wait(ticks: Size)
  | settle
  | status
  | act(relative: Relative, action: Action)

pub type Action =
  | ask(Request)
  | show
  | log
  | disputes(of: Entry?)
  | offline
  | online
  | crash
  | crash_in_save(written: Percent)
  | restart

// A line that isn't a command, or one that can't be run at this point in the script.
pub data Mistake { message: Text }

// Returns none for a line that's blank or only a comment.
pub fn parse(line: Str) -> Command? {
  words = shlex.split(line, skip_comments: true)
    else fail Mistake { message: "a quote isn't closed" }
  first = try words.first()
  if first.strip_suffix(":") is some(relative) {
    return :act(relative, parse_action(relative, words[1..]))
  }

  match words {
    ["relatives", _, ..] => :relatives(parse_relatives(words[1..]))
    ["network", ..] => :network(parse_faults(words[1..]))
    ["wait", ticks] => :wait(parse_ticks(ticks))
    ["settle"] => :settle
    ["status"] => :status
    else => fail Mistake {
      message: "expected `relatives NAME...`, `network ...`, `wait TICKS`, `settle`, `status` or `NAME: ACTION`",
    }
  }
}

table Usage | operands: Str {
  add       | " TAG NAME"
  set       | " ENTRY FIELD VALUE"
  choose    | " ENTRY FIELD VALUE"
  link      | " PARENT CHILD"
  unlink    | " PARENT CHILD"
  merge     | " ENTRY ENTRY"
  separate  | " ENTRY ENTRY"
  show      | ""
  log       | ""
  disputes  | " [ENTRY]"
  offline   | ""
  online    | ""
  crash     | " [saving PERCENT]"
  restart   | ""
  remove    | " ENTRY"
}

fn parse_action(relative: Str, words: [Text]) -> Action {
  match words {
    ["add", tag, name] => :ask(:add(parse_name(tag), name))
    ["set", entry, field, value] => :ask(:set(resolve(relative, entry), field, value))
    ["choose", entry, field, value] => :ask(:choose(resolve(relative, entry), field, value))
    ["link", parent, child] => :ask(:link(resolve(relative, parent), resolve(relative, child)))
    ["unlink", parent, child] => :ask(:unlink(resolve(relative, parent), resolve(relative, child)))
    ["merge", a, b] => :ask(:merge(resolve(relative, a), resolve(relative, b)))
    ["separate", a, b] => :ask(:separate(resolve(relative, a), resolve(relative, b)))
    ["remove", entry] => :ask(:remove(resolve(relative, entry)))
    ["show"] => :show
    ["log"] => :log
    ["disputes"] => :disputes(none)
    ["disputes", entry] => :disputes(resolve(relative, entry))
    ["offline"] => :offline
    ["online"] => :online
    ["crash"] => :crash
    ["crash", "saving", written] => :crash_in_save(parse_percent(written))
    ["restart"] => :restart
    [verb, ..] if Usage.from_name(verb) is some(usage) => fail Mistake {
      message: "expected `{relative}: {verb}{usage.operands}`",
    }
    else => fail Mistake {
      message: "expected an action: {Usage.all.map(usage => usage.name).join(", ")}",
    }
  }
}

// A relative can leave their own name off an entry.
fn resolve(relative: Str, word: Str) -> Entry {
  if word.has('/') { word } else { entry_name(relative, word) }
}

// With a slash in a relative's name or a tag, two relatives could add entries of the same name.
fn parse_name(word: Str) -> Text {
  if word.is_empty() or word.has('/') {
    fail Mistake { message: "a relative's name or a tag can't be empty or have a slash" }
  }

  word
}

fn parse_relatives(words: [Text]) -> List<Relative> {
  if Set.of(words).size < words.size {
    fail Mistake { message: "two relatives have the same name" }
  }

  words.map(word => parse_name(word))
}

fn parse_faults(words: [Text]) -> Faults {
  var faults = Faults {}
  for word in words {
    match word.cut('=') {
      ("loss", some(value)) => faults.loss = parse_percent(value)
      ("repeat", some(value)) => faults.repeat = parse_percent(value)
      ("delay", some(value)) => faults.max_delay = parse_delay(value)
      else => fail Mistake { message: "expected loss=PERCENT, repeat=PERCENT or delay=TICKS" }
    }
  }

  faults
}

fn parse_percent(word: Str) -> Percent {
  if word.to_int() is some(number) and Percent.of(number) is some(percent) { return percent }
  fail Mistake { message: "expected a percentage from 0 to 100" }
}

fn parse_delay(word: Str) -> Delay {
  if word.to_int() is some(number) and Delay.of(number) is some(delay) { return delay }
  fail Mistake { message: "expected a delay from 1 to {u32.max_value()} ticks" }
}

fn parse_ticks(word: Str) -> Size {
  if word.to_int() is some(number) and Size.of(number) is some(ticks) { return ticks }
  fail Mistake { message: "wait needs a number of ticks" }
}
