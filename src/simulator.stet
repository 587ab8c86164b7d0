// Runs a node for each relative, each with its own disk, on one simulated network.
import ./disk { Percent, SimulatedDisk }
import ./edits { Edit, Relative }
import ./history { History }
import ./network { Network }
import ./node { Envelope, Node, PowerCut, Storage, Wire }
import ./requests { Request }

// A crash drops the node, and so only the disk is left.
type Machine { disk: SimulatedDisk, node: Node? }

// A method that takes a relative needs one of those that the simulator was made with.
pub type Simulator { pub network: Network, machines: Map<Relative, Machine> }

pub data NotRunning {}

pub fn Simulator.new(relatives: [Relative], seed: Int) -> Simulator {
  machines = Map.of(relatives, name => (name, Machine { disk: SimulatedDisk(), node: none }))
  var simulator = Simulator { network: Network(seed), machines }
  for name in relatives { simulator.restart(name) }
  simulator
}

pub fn Simulator.relatives(self) -> List<Relative> { @machines.keys() }

// Returns none while the relative's node is down.
pub fn Simulator.history(self, relative: Str) -> read History? {
  if @machines[relative].node is some(running) { running.history } else { none }
}

pub fn Simulator.crash(edit self, relative: Str) { @machines[relative].node = none }

pub fn Simulator.crash_in_next_save(edit self, relative: Str, written: Percent) {
  @machines[relative].disk.cut_next_save(written)
}

// Starts the node from its disk, whether or not it was running. A planned crash is called off.
pub fn Simulator.restart(edit self, relative: Str) {
  peers = @relatives().filter(name => name != relative)
  edit machine = @machines[relative]
  machine.disk.cancel_cut()
  with Storage = edit machine.disk {
    machine.node = Node.start(relative, peers) catch _ {
      panic("a simulated disk is never damaged")
    }
  }
}

// Fails with NotRunning, a Refusal, or a PowerCut, after which the node is down.
pub fn Simulator.ask(edit self, relative: Str, request: Request) -> Edit {
  edit machine = @machines[relative]
  edit running = machine.node else fail NotRunning {}
  with Storage = edit machine.disk, Wire = edit @network {
    running.ask(request) catch PowerCut(cut) {
      machine.node = none
      fail cut
    }
  }
}

// Delivers the messages that are due, and then gives each running node its tick. Returns the
// relatives whose power failed meanwhile.
pub fn Simulator.tick(edit self) -> List<Relative> {
  var crashed = List<Relative>()
  for envelope in @network.advance() {
    @deliver(envelope) catch PowerCut(_) {
      @crash(envelope.to)
      crashed.push(envelope.to)
    }
  }

  with Wire = edit @network {
    for _, edit machine in @machines {
      if edit machine.node is some(running) { running.tick() }
    }
  }

  crashed
}

fn Simulator.deliver(edit self, envelope: Envelope) {
  edit machine = @machines[envelope.to]
  edit running = machine.node else return
  with Storage = edit machine.disk, Wire = edit @network {
    running.receive(envelope.from, envelope.message)
  }
}

// The relatives who are running and online.
pub fn Simulator.reachable(self) -> List<Relative> {
  @relatives().filter(name => @history(name) is not none and @network.is_online(name))
}

// Whether all who are reachable hold the same edits.
pub fn Simulator.is_settled(self) -> Bool {
  reachable = @reachable()
  reachable.all(name => @history(name) == @history(reachable[0]))
}
