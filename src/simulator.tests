import ./machine { NotRunning }
import ./network { Faults }

fn three_relatives(seed: Int = 1) -> Simulator { Simulator(["ann", "bo", "cy"], seed) }

fn Simulator.wait(edit self, ticks: Int) {
  for _ in 0..ticks { expect @tick().is_empty() }
}

fn Simulator.edit_counts(self) -> List<Int?> {
  @relatives().map(name => @history(name)?.edits.size)
}

test "edits that were made offline all spread over a bad network" (seed: Int) {
  var simulator = three_relatives(seed)
  simulator.network.faults = Faults { loss: 50, repeat: 30, max_delay: 6 }
  for name in simulator.relatives() {
    simulator.network.set_online(name, false)
    for tag in ["x", "y"] { _ = simulator.ask(name, :add(tag, tag)) }
  }

  simulator.wait(10)
  expect simulator.edit_counts() == [2, 2, 2]
  for name in simulator.relatives() { simulator.network.set_online(name, true) }
  expect not simulator.is_settled()
  simulator.wait(300)
  expect simulator.edit_counts() == [6, 6, 6] and simulator.is_settled()
}

test "an edit reaches someone who is never online at the same time as its author" {
  var simulator = three_relatives()
  simulator.network.set_online("cy", false)
  _ = simulator.ask("ann", :add("tom", "Tom"))
  simulator.wait(1)
  simulator.crash("ann")
  simulator.network.set_online("cy", true)
  simulator.wait(4)
  expect simulator.edit_counts() == [none, 1, 1]
}

test "a node that crashes as it saves its own edit is down until it's restarted" {
  var simulator = three_relatives()
  _ = simulator.ask("ann", :add("tom", "Tom"))
  simulator.crash_in_next_save("ann", 50)
  expect simulator.ask("ann", :add("ada", "Ada")) fails PowerCut {}
  expect simulator.ask("ann", :add("ada", "Ada")) fails NotRunning {}
  simulator.restart("ann")
  simulator.wait(4)
  expect simulator.edit_counts() == [1, 1, 1]
}

test "a node that crashes as it saves what it was sent asks for it again" {
  var simulator = three_relatives()
  simulator.crash_in_next_save("bo", 50)
  _ = simulator.ask("ann", :add("tom", "Tom"))
  expect simulator.tick() == ["bo"]
  simulator.restart("bo")
  expect simulator.edit_counts() == [1, 0, 1]
  simulator.wait(4)
  expect simulator.edit_counts() == [1, 1, 1]
}
