// Runs a node for each relative, each with its own disk, on one simulated network.
import ./disk { Percent }
import ./edits { Edit, Relative }
import ./history { History }
import ./machine { Machine }
import ./network { Network }
import ./node { Envelope, PowerCut, Wire }
import ./requests { Request }

// A method that takes a relative needs one of those that the simulator was made with.
pub type Simulator { pub network: Network, machines: Map<Relative, Machine> }
  // No crash, restart or message makes a relative's machine lose an edit.
  claim every method {
    every relative: Relative {
      every item: Edit {
        if keeps(old @machines, relative, item) { keeps(@machines, relative, item) }
      }
    }
  }

spec fn keeps(machines: Map<Relative, Machine>, relative: Str, item: Edit) -> Bool {
  machines.get(relative) is some(machine) and machine.keeps(item)
}

pub fn Simulator.new(relatives: [Relative], seed: Int) -> Simulator {
  machines = Map.of(relatives, name => (name, Machine()))
  var simulator = Simulator { network: Network(seed), machines }
  for name in relatives { simulator.restart(name) }
  simulator
}

pub fn Simulator.relatives(self) -> List<Relative> { @machines.keys() }

// Returns none while the relative's node is down.
pub fn Simulator.history(self, relative: Str) -> read History? { @machines[relative].history() }

pub fn Simulator.crash(edit self, relative: Str) { @machines[relative].crash() }

pub fn Simulator.crash_in_next_save(edit self, relative: Str, written: Percent) {
  @machines[relative].crash_in_next_save(written)
}

// Starts the node from its disk, whether or not it was running. A planned crash is called off.
pub fn Simulator.restart(edit self, relative: Str) {
  peers = @relatives().filter(name => name != relative)
  @machines[relative].restart(relative, peers) catch _ {
    panic("a simulated disk is never damaged")
  }
}

// Fails with NotRunning, a Refusal, or a PowerCut, after which the node is down.
pub fn Simulator.ask(edit self, relative: Str, request: Request) -> Edit {
  claim if succeeds { keeps(@machines, relative, result) }
  claim if succeeds {
    every item: Edit {
      if keeps(old @machines, relative, item) { item.id != result.id }
    }
  }

  with Wire = edit @network { @machines[relative].ask(request) }
}

// Delivers the messages that are due, and then gives each running node its tick. Returns the
// relatives whose power failed meanwhile.
pub fn Simulator.tick(edit self) -> List<Relative> {
  var crashed = List<Relative>()

  // A node takes in many edits at once far faster than one by one, so each receiver's are gathered
  // until it has a summary to answer. One that's about to crash gets them singly, and loses the
  // rest.
  var gathered = Map<Relative, Envelope>()
  due = @network.advance()
  for envelope in take due {
    // An earlier message of this tick may have crashed the receiver.
    is_running = @history(envelope.to) is not none
    if not @network.hand_over(envelope, is_running) { continue }
    if envelope.message is :edits(_) and not @machines[envelope.to].will_crash_in_save() {
      gather(edit gathered, envelope)
    } else {
      if gathered.swap_remove(envelope.to) is some(earlier) { @deliver(earlier, edit crashed) }
      @deliver(envelope, edit crashed)
    }
  }

  for _, envelope in gathered { @deliver(envelope, edit crashed) }

  with Wire = edit @network {
    for _, edit each in @machines { each.tick() }
  }

  crashed
}

// A node doesn't look at who sent it edits, so they can all go in the first one's envelope.
fn gather(edit gathered: Map<Relative, Envelope>, take envelope: Envelope) {
  edit first = gathered.get(envelope.to) else {
    to = copy envelope.to
    gathered[to] = envelope
    return
  }

  if edit first.message is :edits(items) and envelope.message is :edits(more) { items.extend(more) }
}

fn Simulator.deliver(edit self, envelope: Envelope, edit crashed: List<Relative>) {
  with Wire = edit @network {
    @machines[envelope.to].deliver(envelope) catch PowerCut(_) { crashed.push(envelope.to) }
  }
}

// The relatives who are running and online.
pub fn Simulator.reachable(self) -> List<Relative> {
  @relatives().filter(name => @history(name) is not none and @network.is_online(name))
}

// Whether all who are reachable hold the same edits.
pub fn Simulator.is_settled(self) -> Bool {
  reachable = @reachable()
  reachable.all(name => @history(name) == @history(reachable[0]))
}
