// Runs a node for each relative, each with its own disk, on one simulated network.
import ./batching
import ./disk { Percent }
import ./edits { Edit, Relative }
import ./history { History }
import ./machine { Machine }
import ./network { Network }
import ./node { Envelope, PowerCut, Wire }
import ./requests { Request }

// A method that takes a relative needs one of those that the simulator was made with.
pub type Simulator { pub network: Network, machines: Map<Relative, Machine> }
  // No crash, restart or message makes a relative's machine lose an edit.
  claim every method {
    every relative: Relative {
      every item: Edit {
        if keeps(old @machines, relative, item) { keeps(@machines, relative, item) }
      }
    }
  }

spec fn keeps(machines: Map<Relative, Machine>, relative: Str, item: Edit) -> Bool {
  machines.get(relative) is some(machine) and machine.keeps(item)
}

pub fn Simulator.new(relatives: [Relative], seed: Int) -> Simulator {
  machines = Map.of(relatives, name => (name, Machine()))
  var simulator = Simulator { network: Network(seed), machines }
  for name in relatives { simulator.restart(name) }
  simulator
}

pub fn Simulator.relatives(self) -> List<Relative> { @machines.keys() }

// Returns none while the relative's node is down.
pub fn Simulator.history(self, relative: Str) -> read History? { @machines[relative].history() }

pub fn Simulator.crash(edit self, relative: Str) { @machines[relative].crash() }

pub fn Simulator.crash_in_next_save(edit self, relative: Str, written: Percent) {
  @machines[relative].crash_in_next_save(written)
}

// Starts the node from its disk, whether or not it was running. A planned crash is called off.
pub fn Simulator.restart(edit self, relative: Str) {
  peers = @relatives().filter(name => name != relative)
  @machines[relative].restart(relative, peers) catch _ {
    panic("a simulated disk is never damaged")
  }
}

// Fails with NotRunning, a Refusal, or a PowerCut, after which the node is down.
pub fn Simulator.ask(edit self, relative: Str, request: Request) -> Edit {
  claim if succeeds { keeps(@machines, relative, result) }
  claim if succeeds {
    every item: Edit {
      if keeps(old @machines, relative, item) { item.id != result.id }
    }
  }

  with Wire = edit @network { @machines[relative].ask(request) }
}

// Delivers the messages that are due, and then gives each running node its tick. Returns the
// relatives whose power failed meanwhile.
pub fn Simulator.tick(edit self) -> List<Relative> {
  var due = @network.advance()

  // What a crash keeps depends on what was being saved, so such a node gets its edits as they came.
  batching.gather(edit due, to => not @machines[to].will_crash_in_save())
  crashed = @deliver_all(due)

  with Wire = edit @network {
    for _, edit each in @machines { each.tick() }
  }

  crashed
}

// Returns the relatives whose power failed. It only borrows the envelopes, so that none is freed
// until all are delivered. Freeing one receiver's would leave gaps all over memory, which the next
// receiver's edits would fill, and each of their requests would then be slower to read those.
fn Simulator.deliver_all(edit self, due: [Envelope]) -> List<Relative> {
  var crashed = List<Relative>()
  for envelope in due {
    @deliver(envelope) catch PowerCut(_) { crashed.push(envelope.to) }
  }

  crashed
}

// The message is lost if its receiver is offline or down, even from a crash earlier in this tick.
fn Simulator.deliver(edit self, envelope: Envelope) {
  edit machine = @machines[envelope.to]
  if @network.hand_over(envelope, machine.history() is not none) {
    with Wire = edit @network { machine.deliver(envelope) }
  }
}

// The relatives who are running and online.
pub fn Simulator.reachable(self) -> List<Relative> {
  @relatives().filter(name => @history(name) is not none and @network.is_online(name))
}

// Whether all who are reachable hold the same edits.
pub fn Simulator.is_settled(self) -> Bool {
  reachable = @reachable()
  reachable.all(name => @history(name) == @history(reachable[0]))
}
