// One relative's computer: a simulated disk, and the node that runs on it between crashes.
import ./disk { Percent, SimulatedDisk }
import ./edits { Edit, Relative }
import ./history { History, comes_first }
import ./journal
import ./node { Envelope, Node, PowerCut, Storage }
import ./requests { Request }

// A crash drops the node, and so only the disk is left.
pub type Machine {
  disk: SimulatedDisk,
  node: Node?,
  saved_edits: ProofOnly<List<Edit>>,  // The node's, from when it was last running.
}
  claim journal.is_readable(@disk.contents) and journal.begins_with(@disk.contents, @saved_edits)
  claim if @node is some(running) {
    running.saved == @disk.contents and running.saved_edits == @saved_edits
  }

  // Whenever its node is running, that holds just the edits that the machine keeps.
  claim if @node is some(running) {
    every item: Edit {
      running.history.edits.has(item) == comes_first(@saved_edits, item)
    }
  }

  // Nothing that can happen to a machine makes it lose one of those.
  claim every method {
    every item: Edit {
      if (old self).keeps(item) { @keeps(item) }
    }
  }

pub spec fn Machine.keeps(self, item: Edit) -> Bool { comes_first(@saved_edits, item) }

pub data NotRunning {}

// Its disk is empty, and its node hasn't started.
pub fn Machine.new() -> Machine {
  Machine { disk: SimulatedDisk(), node: none, saved_edits: proof_only([]) }
}

// Returns none while the node is down.
pub fn Machine.history(self) -> read History? {
  claim if result is some(held) {
    every item: Edit { held.edits.has(item) == @keeps(item) }
  }

  if @node is some(running) { running.history } else { none }
}

pub fn Machine.crash(edit self) { @node = none }

pub fn Machine.crash_in_next_save(edit self, written: Percent) { @disk.cut_next_save(written) }

pub fn Machine.will_crash_in_save(self) -> Bool { @disk.will_cut_save() }

// Starts the node from the disk, whether or not it was running. A planned crash is called off.
pub fn Machine.restart(edit self, name: Relative, peers: [Relative]) {
  claim succeeds and @history() is not none

  @disk.cancel_cut()
  proof journal.truncating_keeps_records(@disk.contents)
  started = with Storage = edit @disk { Node.start(name, peers) }
  prove @saved_edits.is_prefix_of(started.saved_edits)
  @saved_edits = started.saved_edits
  @node = started
}

// Fails with NotRunning, a Refusal, or a PowerCut, after which the node is down.
pub fn Machine.ask(edit self, request: Request) -> Edit {
  claim if succeeds { @keeps(result) }
  claim if succeeds {
    every item: Edit {
      if (old self).keeps(item) { item.id != result.id }
    }
  }

  edit running = @node else fail NotRunning {}
  proof journal.cut_save_is_harmless(running.saved, running.saved_edits)
  made = with Storage = edit @disk {
    running.ask(request) catch PowerCut(cut) {
      @node = none
      fail cut
    }
  }

  @saved_edits = running.saved_edits
  made
}

// Fails with a PowerCut, after which the node is down.
pub fn Machine.deliver(edit self, envelope: Envelope) {
  edit running = @node else panic("a message to a node that's down is lost, and not delivered")
  proof journal.cut_save_is_harmless(running.saved, running.saved_edits)
  with Storage = edit @disk {
    running.receive(envelope.from, envelope.message) catch PowerCut(cut) {
      @node = none
      fail cut
    }
  }

  @saved_edits = running.saved_edits
}

pub fn Machine.tick(edit self) {
  if edit @node is some(running) { running.tick() }
}
