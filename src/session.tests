import random
import ./script

const relatives: List<Text> = ["ann", "bo", "cy"]
const longest_delay = 5

fn Session.type_in(edit self, line: Str) -> List<Text> {
  @run(script.parse(line) else panic("a blank line"))
}

fn Session.is_settled(self) -> Bool { @simulator is some(world) and world.is_settled() }

// Three relatives after a few edits and faults, with messages still on their way.
fn busy_session(seed: Int) -> Session {
  var session = Session(seed), rng = random.new(seed)
  _ = session.type_in("relatives {relatives.join(" ")}")
  _ = session.type_in("network loss=10 repeat=30 delay={longest_delay}")
  for step in 0..rng.below(8) {
    relative = relatives[rng.below(relatives.size)]
    _ = session.type_in(match rng.below(10) {
      0 => "{relative}: crash"
      1 => "{relative}: offline"
      2 | 3 => "{relative}: crash saving 50"
      4 | 5 => "wait 1"
      else => "{relative}: add p{step} Tom"
    })
  }

  session
}

test "settle ends as waiting would, and gives up only if no wait would do" (seed: Int) {
  loss = each(0, 50, 100)
  var settling = busy_session(seed)
  _ = settling.type_in("network loss={loss}")

  // When nothing new gets through, nothing can happen after the longest delay.
  var waiting = copy settling, crashes = List<Text>(), ticks = 0
  while not waiting.is_settled() and (loss < 100 or ticks < longest_delay) {
    crashes.append(waiting.type_in("wait 1"))
    ticks += 1
  }

  var lines = settling.type_in("settle")
  verdict = lines.pop() else panic("settle printed nothing")
  expect lines == crashes
  if waiting.is_settled() {
    expect verdict.starts_with("Settled after {ticks.with_noun("tick")}:")
  } else {
    expect verdict == "Can't settle: every message is lost."
  }
}
