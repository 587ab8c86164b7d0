import ./machine { NotRunning }
import ./network { Faults, Traffic }

fn three_relatives(seed: Int = 1) -> Simulator { Simulator(["ann", "bo", "cy"], seed) }

fn Simulator.wait(edit self, ticks: Int) {
  for _ in 0..ticks { expect @tick().is_empty() }
}

fn Simulator.edit_counts(self) -> List<Int?> {
  @relatives().map(name => @history(name)?.edits.size)
}

test "edits that were made offline all spread over a bad network" (seed: Int) {
  var simulator = three_relatives(seed)
  simulator.network.faults = Faults { loss: 50, repeat: 30, max_delay: 6 }
  for name in simulator.relatives() {
    simulator.network.set_online(name, false)
    for tag in ["x", "y"] { _ = simulator.ask(name, :add(tag, tag)) }
  }

  simulator.wait(10)
  expect simulator.edit_counts() == [2, 2, 2]
  for name in simulator.relatives() { simulator.network.set_online(name, true) }
  expect not simulator.is_settled()
  simulator.wait(300)
  expect simulator.edit_counts() == [6, 6, 6] and simulator.is_settled()
}

test "an edit reaches someone who is never online at the same time as its author" {
  var simulator = three_relatives()
  simulator.network.set_online("cy", false)
  _ = simulator.ask("ann", :add("tom", "Tom"))
  simulator.wait(1)
  simulator.crash("ann")
  simulator.network.set_online("cy", true)
  simulator.wait(4)
  expect simulator.edit_counts() == [none, 1, 1]
}

test "a node that crashes as it saves its own edit is down until it's restarted" {
  var simulator = three_relatives()
  _ = simulator.ask("ann", :add("tom", "Tom"))
  simulator.crash_in_next_save("ann", 50)
  expect simulator.ask("ann", :add("ada", "Ada")) fails PowerCut {}
  expect simulator.ask("ann", :add("ada", "Ada")) fails NotRunning {}
  simulator.restart("ann")
  simulator.wait(4)
  expect simulator.edit_counts() == [1, 1, 1]
}

test "a node that crashes as it saves what it was sent asks for it again" {
  var simulator = three_relatives()
  simulator.crash_in_next_save("bo", 50)
  _ = simulator.ask("ann", :add("tom", "Tom"))
  expect simulator.tick() == ["bo"]
  simulator.restart("bo")
  expect simulator.edit_counts() == [1, 0, 1]
  simulator.wait(4)
  expect simulator.edit_counts() == [1, 1, 1]
}

type Who = ann | bo | cy
type Event = add | crash | crash_saving | restart | offline | online | tick

// How many of a tick's messages found their receiver running and online. One who crashed in that
// tick was running until the first edit that they had to save.
fn heard_count(before: Simulator, crashed: [Text]) -> Int {
  var network = copy before.network, listening = Set.of(before.reachable()), heard = 0
  for envelope in network.advance() {
    if not listening.has(envelope.to) { continue }
    heard += 1
    held = before.history(envelope.to) else panic("they were running")
    brings_news = envelope.message is :edits(items) and items.any(item => not held.has(item))
    if brings_news and crashed.has(envelope.to) { _ = listening.swap_remove(envelope.to) }
  }

  heard
}

fn Simulator.counted_tick(edit self) {
  before = copy self
  heard = heard_count(before, @tick())
  expect @network.traffic.delivered == before.network.traffic.delivered + heard
}

test "a message counts as delivered if a node got it, and otherwise as lost" (
  seed: Int,
  events: List<(Who, Event)>,
) {
  var simulator = three_relatives(seed)
  simulator.network.faults = Faults { loss: 10, repeat: 50, max_delay: 2 }
  for step, (who, event) in events {
    match event {
      :add => {
        _ = simulator.ask(who.name, :add("p{step}", "Tom")) catch _ { continue }
      }
      :crash => simulator.crash(who.name)
      :crash_saving => simulator.crash_in_next_save(who.name, 50)
      :restart => simulator.restart(who.name)
      :offline => simulator.network.set_online(who.name, false)
      :online => simulator.network.set_online(who.name, true)
      :tick => simulator.counted_tick()
    }
  }

  simulator.network.faults.loss = 100
  while not simulator.network.is_dead() { simulator.counted_tick() }
  Traffic { sent, repeated, lost, delivered } = simulator.network.traffic
  expect sent + repeated == lost + delivered
}
