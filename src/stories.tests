fn lines_of(plot: Plot) -> List<Text> {
  var lines = List<Text>()
  tell(plot, (line, _) => lines.push(line))
  lines
}

test "a story has every kind of edit and every fault" {
  story = lines_of(Plot { seed: 1, relatives: 3, steps: 400 }).join("\n")
  for word in [
    "add", "set", "choose", "link", "unlink", "merge", "separate", "offline", "crash\n",
    "crash saving",
  ] {
    expect story.contains(": {word}")
  }
}

test "any number of relatives have names of their own" {
  expect lines_of(Plot { seed: 1, relatives: 8, steps: 0 })[0]
    == "relatives ann bo cy dee ed flo ann2 bo2"
}

test "a story's lines replay it exactly" (seed: Int) {
  var replay = Session(seed)
  tell(Plot { seed, relatives: 3, steps: 40 }, (line, world) => {
    _ = replay.run(script.parse(line) else panic("blank line"))
    expect world_of(replay).network.traffic == world.network.traffic
    expect world.relatives().all(name => world_of(replay).history(name) == world.history(name))
  })
}
