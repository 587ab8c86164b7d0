// Runs a script's commands on a simulator, and returns the lines that each one prints.
import ./edits { Relative }
import ./history { History }
import ./machine { NotRunning }
import ./node { PowerCut }
import ./report { indented }
import ./requests { Refusal, Request }
import ./script { Action, Command, Mistake }
import ./simulator { Simulator }

pub type Session { seed: Int, pub readonly simulator: Simulator? = none }

pub fn Session.new(seed: Int) -> Session { Session { seed } }

// Fails with a Mistake if the script is wrong. A refusal or a crash is just part of the story.
pub fn Session.run(edit self, command: Command) -> List<Text> {
  if edit @simulator is some(started) { return perform(edit started, command) }
  :relatives(names) = command
    else fail Mistake { message: "a script begins with `relatives NAME...`" }
  @simulator = Simulator(names, @seed)
  []
}

fn perform(edit world: Simulator, command: Command) -> List<Text> {
  match command {
    :relatives(_) => fail Mistake { message: "the relatives have already been named" }
    :network(faults) => {
      world.network.faults = faults
      []
    }
    :wait(ticks) => wait(edit world, ticks)
    :settle => settle(edit world)
    :status => status(world)
    :act(relative, action) => {
      if not world.relatives().has(relative) {
        fail Mistake { message: "{relative} isn't one of the relatives" }
      }

      act(edit world, relative, action)
    }
  }
}

fn wait(edit world: Simulator, ticks: Size) -> List<Text> {
  var lines = List<Text>()
  for _ in 0..ticks {
    for name in world.tick() { lines.push("{name} crashed while saving edits from a peer.") }
  }

  lines
}

fn settle(edit world: Simulator) -> List<Text> {
  var lines = List<Text>()
  start = world.network.now
  while not world.is_settled() {
    if world.network.is_dead() { return lines + ["Can't settle: every message is lost."] }
    lines.append(wait(edit world, 1))
  }

  reachable = world.reachable()
  who = if reachable.is_empty() { "nobody is reachable" } else { reachable.join(", ") }
  lines + ["Settled after {(world.network.now - start).with_noun("tick")}: {who}."]
}

fn status(world: Simulator) -> List<Text> {
  traffic = world.network.traffic
  copies = world.relatives().map(name => {
    place = if world.network.is_online(name) { "online" } else { "offline" }
    state = if world.history(name) is some(held) {
      held.edits.size.with_noun("edit")
    } else {
      "down"
    }

    "{name}: {place}, {state}"
  })

  ["Tick {world.network.now}: {traffic.text()}."] + indented(copies)
}

fn act(edit world: Simulator, relative: Relative, action: Action) -> List<Text> {
  match action {
    :ask(request) => return ask(edit world, relative, request)
    :show => {
      held = world.history(relative) else return [down_line(relative)]
      return ["{relative}'s tree, from {held.edits.size.with_noun("edit")}:"]
        + indented(report.tree_lines(held))
    }
    :log => {
      held = world.history(relative) else return [down_line(relative)]
      return ["{relative}'s log:"] + indented(report.log_lines(held))
    }
    :disputes(entry) => {
      held = world.history(relative) else return [down_line(relative)]
      lines = report.dispute_lines(held, entry) catch refusal {
        return refused(relative, held, refusal)
      }

      return ["{relative}'s disputes:"] + indented(lines)
    }
    :offline => world.network.set_online(relative, false)
    :online => world.network.set_online(relative, true)
    :crash => world.crash(relative)
    :crash_in_save(written) => world.crash_in_next_save(relative, written)
    :restart => world.restart(relative)
  }

  []
}

fn ask(edit world: Simulator, relative: Relative, request: Request) -> List<Text> {
  made = world.ask(relative, request) catch failure {
    return match failure {
      NotRunning(_) => [down_line(relative)]
      PowerCut(_) => ["{relative} crashed while saving, so the edit isn't confirmed."]
      Refusal(refusal) => {
        held = world.history(relative) else panic("a node that refuses is running")
        refused(relative, held, refusal)
      }
    }
  }

  held = world.history(relative) else panic("a node that confirms an edit is running")
  report.confirmation_lines(held, made)
}

fn refused(relative: Str, held: History, refusal: Refusal) -> List<Text> {
  ["{relative}'s copy refuses:"] + indented(report.refusal_lines(held, refusal))
}

fn down_line(relative: Str) -> Text { "{relative}'s copy is down." }
