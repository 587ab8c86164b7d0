// The rules that one copy follows. It reaches its disk and its peers only through the two ports.
import ./edits { Edit, Relative }
import ./history { History, is_replay }
import ./journal
import ./requests { Request }
import ./sync { Message }

// The machine stopped during a save, and any part of it may be on the disk. The node mustn't be
// used again: start a new one, which reads what was really saved.
pub data PowerCut {}

pub port Storage {
  load() -> List<u8>
  append(records: [u8]) fails PowerCut  // The records are durable once this returns.
  truncate(size: Size)
}

pub data Envelope { from: Relative, to: Relative, message: Message }

// A message may be lost, delayed or repeated.
pub port Wire {
  send(envelope: Envelope)
}

pub type Node {
  pub readonly name: Relative,
  pub readonly history: History,
  peers: List<Relative>,
  next_peer: Size = 0,
  pub readonly saved: ProofOnly<List<u8>>,  // What it loaded, and what it has appended since.
  pub readonly saved_edits: ProofOnly<List<Edit>>,
}
  // Its history is just what a restart would read back.
  claim journal.is_intact(@saved)
  claim if journal.is_readable(@saved) { journal.holds(@saved, @saved_edits) }
  claim is_replay(@history.edits, @saved_edits)

// Starts from what was saved, which is nothing the first time.
pub fn Node.start(name: Relative, peers: [Relative]) -> Node {
  claim if succeeds {
    any Storage.load returned loaded { result.saved == loaded[..journal.intact_size(loaded)] }
  }

  claim if succeeds { Storage.truncate(result.saved.size) called }

  loaded = Storage.load()
  found = journal.decode(loaded)

  // Later records would be unreadable if they came after half of one.
  Storage.truncate(found.intact_size)
  proof journal.truncating_keeps_records(loaded)
  Node {
    name,
    history: History.replay(found.edits),
    peers: copy peers,
    saved: proof_only(loaded[..found.intact_size]),
    saved_edits: proof_only(found.edits),
  }
}

// Whether a save has returned that held just these edits.
spec fn was_saved(items: [Edit]) -> Bool {
  any Storage.append(records) returned _ { journal.holds(records, items) }
}

// Makes an edit for the copy's owner, and tells the peers. Returning is what confirms it.
pub fn Node.ask(edit self, request: Request) -> Edit {
  // If a peer could hear of an edit that a crash then lost, its number would be used twice.
  claim before Wire.send(envelope) { envelope.message is :edits(items) and was_saved(items) }
  claim if succeeds { was_saved([result]) }
  claim if succeeds { @history.edits == old @history.edits + [result] }
  claim if succeeds {
    requests.is_answer(old @history.edits, request, result.change)
  }

  made = requests.edit_for(@history, @name, request)
  @keep([made])
  for peer in @peers { @send(peer, :edits([copy made])) }
  made
}

// Asks the next peer in turn for whatever this copy is missing. Call it regularly.
pub fn Node.tick(edit self) {
  claim if not @peers.is_empty() {
    any Wire.send(envelope) returned _ {
      envelope.from == @name
        and envelope.to == @peers[old @next_peer]
        and envelope.message is :summary(summary)
        and sync.is_honest(summary, @history.edits)
    }
  }

  if @peers.is_empty() { return }
  @send(@peers[@next_peer], :summary(sync.summarize(@history)))
  @next_peer = (@next_peer + 1) % @peers.size
}

pub fn Node.receive(edit self, from: Relative, message: Message) {
  // It keeps every edit that it's sent, and answers a summary with every edit that's missing there.
  claim if succeeds and message is :edits(items) {
    every item in items { @history.has(item) }
  }

  claim if message is :summary(summary) {
    every item in old @history.edits {
      sync.covers(summary, item.id)
        or any Wire.send(envelope) returned _ {
          envelope.to == from and envelope.message is :edits(items) and items.has(item)
        }
    }
  }

  match message {
    :summary(summary) => {
      missing = sync.beyond(summary, @history)
      if not missing.is_empty() { @send(from, :edits(missing)) }
    }
    :edits(items) => {
      unseen = @history.unseen(items)
      if not unseen.is_empty() { @keep(unseen) }
    }
  }
}

// A running node's history only grows here, so it never shows or sends an edit that isn't saved.
fn Node.keep(edit self, take items: List<Edit>) {
  proved require @history.lacks_all(items)
  claim before History.add(_, _) { was_saved(old items) }
  claim before History.add_unseen(_, _, _) { was_saved(old items) }

  records = journal.encode(items)
  Storage.append(records)
  spec kept = items
  @history.add_unseen(items, @saved_edits)
  proof journal.appending_adds_records(@saved, records)
  @saved = proof_only(@saved + records)
  @saved_edits = proof_only(@saved_edits + kept)
}

fn Node.send(self, to: Relative, take message: Message) {
  Wire.send(Envelope { from: @name, to, message })
}
