// One relative's computer: a simulated disk, and the node that runs on it between crashes.
import ./disk { Percent, SimulatedDisk }
import ./edits { Edit, Relative }
import ./history { History }
import ./node { Envelope, Node, PowerCut, Storage }
import ./requests { Request }

// A crash drops the node, and so only the disk is left.
pub type Machine { disk: SimulatedDisk, pub readonly node: Node? }

pub data NotRunning {}

// Its disk is empty, and its node hasn't started.
pub fn Machine.new() -> Machine { Machine { disk: SimulatedDisk(), node: none } }

// Returns none while the node is down.
pub fn Machine.history(self) -> read History? {
  if @node is some(running) { running.history } else { none }
}

pub fn Machine.crash(edit self) { @node = none }

pub fn Machine.crash_in_next_save(edit self, written: Percent) { @disk.cut_next_save(written) }

// Starts the node from the disk, whether or not it was running. A planned crash is called off.
pub fn Machine.restart(edit self, name: Relative, peers: [Relative]) {
  @disk.cancel_cut()
  with Storage = edit @disk { @node = Node.start(name, peers) }
}

// Fails with NotRunning, a Refusal, or a PowerCut, after which the node is down.
pub fn Machine.ask(edit self, request: Request) -> Edit {
  edit running = @node else fail NotRunning {}
  with Storage = edit @disk {
    running.ask(request) catch PowerCut(cut) {
      @node = none
      fail cut
    }
  }
}

// Fails with a PowerCut, after which the node is down.
pub fn Machine.deliver(edit self, envelope: Envelope) {
  edit running = @node else return
  with Storage = edit @disk {
    running.receive(envelope.from, envelope.message) catch PowerCut(cut) {
      @node = none
      fail cut
    }
  }
}

pub fn Machine.tick(edit self) {
  if edit @node is some(running) { running.tick() }
}
