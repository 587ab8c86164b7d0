import ./disk { SimulatedDisk }
import ./samples { four_people, id }

type Outbox { sent: List<Envelope> = [] }

Outbox is Wire {
  fn send(edit self, envelope: Envelope) { @sent.push(envelope) }
}

with Storage = SimulatedDisk(), Wire = Outbox {}

fn start_ann() -> Node { Node.start("ann", ["bo", "cy"]) }

test "an edit goes to every peer, and is still there after a restart" {
  var ann = start_ann()
  made = ann.ask(:add("tom", "Tom"))
  expect Wire.sent == ["bo", "cy"].map(to => Envelope { from: "ann", to, message: :edits([made]) })
  expect start_ann().history == ann.history
}

test "a refused request is neither saved nor sent" {
  var ann = start_ann()
  expect ann.ask(:link("x", "y")) fails requests.Refusal.unknown_entry("x")
  expect Wire.sent.is_empty() and Storage.load().is_empty()
}

test "an edit whose save is cut isn't sent, and the journal is usable afterward" {
  written = each(0..=100)
  var ann = start_ann()
  Storage.cut_next_save(written)
  expect ann.ask(:add("tom", "Tom")) fails PowerCut {}
  expect Wire.sent.is_empty()

  ann = start_ann()
  expect ann.ask(:add("ada", "Ada")).id == id("ann", if written == 100 { 2 } else { 1 })
  expect start_ann().history == ann.history
}

test "edits that arrive twice are saved once" {
  var ann = start_ann()
  items = four_people().edits
  ann.receive("bo", :edits(copy items[..2]))
  ann.receive("cy", :edits(items + items))
  ann.receive("cy", :edits(items))
  expect ann.history == four_people()
  expect Storage.load() == journal.encode(items)
}

test "a node asks its peers in turn" {
  var ann = start_ann()
  for _ in 0..3 { ann.tick() }
  expect Wire.sent.map(envelope => envelope.to) == ["bo", "cy", "bo"]
}

test "a node passes on other people's edits, and is silent if it has nothing to add" {
  var ann = start_ann()
  ann.receive("bo", :edits(four_people().edits))
  ann.receive("bo", :summary(sync.summarize(four_people())))
  ann.receive("cy", :summary(Map()))
  expect Wire.sent == [Envelope { from: "ann", to: "cy", message: :edits(four_people().edits) }]
}
