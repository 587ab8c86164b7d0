// The rules that one copy follows. It reaches its disk and its peers only through the two ports.
import ./edits { Edit, Relative }
import ./history { History }
import ./journal
import ./requests { Request }
import ./sync { Message }

// The machine stopped during a save, and any part of it may be on the disk. The node mustn't be
// used again: start a new one, which reads what was really saved.
pub data PowerCut {}

pub port Storage {
  load() -> List<u8>
  append(records: [u8]) fails PowerCut  // The records are durable once this returns.
  truncate(size: Size)
}

pub data Envelope { from: Relative, to: Relative, message: Message }

// A message may be lost, delayed or repeated.
pub port Wire {
  send(envelope: Envelope)
}

pub type Node {
  pub readonly name: Relative,
  pub readonly history: History,
  peers: List<Relative>,
  next_peer: Size = 0,
}

// Starts from what was saved, which is nothing the first time.
pub fn Node.start(name: Relative, peers: [Relative]) -> Node {
  saved = journal.decode(Storage.load())

  // Later records would be unreadable if they came after half of one.
  Storage.truncate(saved.intact_size)
  var history = History()
  for item in saved.edits { history.add(item) }
  Node { name, history, peers: copy peers }
}

// Makes an edit for the copy's owner, and tells the peers. Returning is what confirms it.
pub fn Node.ask(edit self, request: Request) -> Edit {
  // If a peer could hear of an edit that a crash then lost, its number would be used twice.
  claim before Wire.send(_) { Storage.append returned _ }
  claim if succeeds { Storage.append returned _ }

  made = requests.edit_for(@history, @name, request)
  @keep([made])
  for peer in @peers { @send(peer, :edits([copy made])) }
  made
}

// Asks the next peer in turn for whatever this copy is missing. Call it regularly.
pub fn Node.tick(edit self) {
  if @peers.is_empty() { return }
  @send(@peers[@next_peer], :summary(sync.summarize(@history)))
  @next_peer = (@next_peer + 1) % @peers.size
}

pub fn Node.receive(edit self, from: Relative, message: Message) {
  match message {
    :summary(summary) => {
      missing = sync.beyond(summary, @history)
      if not missing.is_empty() { @send(from, :edits(missing)) }
    }
    :edits(items) => {
      unseen = items.filter(item => not @history.has(item))
      if not unseen.is_empty() { @keep(unseen) }
    }
  }
}

// A running node's history only grows here, so it never shows or sends an edit that isn't saved.
fn Node.keep(edit self, items: [Edit]) {
  claim before History.add(_, _) { Storage.append returned _ }

  Storage.append(journal.encode(items))
  for item in items { @history.add(item) }
}

fn Node.send(self, to: Relative, take message: Message) {
  Wire.send(Envelope { from: @name, to, message })
}
