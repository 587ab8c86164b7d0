fn mistake_in(line: Str) -> Text? {
  _ = parse(line) catch mistake { return mistake.message }
  none
}

test parse {
  ""                          => none
  "  # a comment"             => none
  "relatives ann bo"          => :relatives(["ann", "bo"])
  "network"                   => :network(Faults { loss: 0, repeat: 0, max_delay: 1 })
  "network delay=4 loss=30"   => :network(Faults { loss: 30, repeat: 0, max_delay: 4 })
  "wait 12  # ticks"          => :wait(12)
  `ann: add tom "Tom O'Neil"` => :act("ann", :ask(:add("tom", "Tom O'Neil")))
  "ann: link tom bo/ada"      => :act("ann", :ask(:link("ann/tom", "bo/ada")))
  "bo: disputes"              => :act("bo", :disputes(none))
  "bo: disputes tom"          => :act("bo", :disputes("bo/tom"))
  "bo: crash saving 40"       => :act("bo", :crash_in_save(40))
}

test mistake_in {
  "ann: add tom O'Neil"   => "a quote isn't closed"
  "ann: add tom Tom Reed" => "expected `ann: add TAG NAME`"
  "ann: choose a born"    => "expected `ann: choose ENTRY FIELD VALUE`"
  "ann: remove"           => "expected `ann: remove ENTRY`"
  "ann: disputes a b"     => "expected `ann: disputes [ENTRY]`"
  "ann: add bo/tom Tom"   => "a relative's name or a tag can't be empty or have a slash"
  "relatives ann ann/bo"  => "a relative's name or a tag can't be empty or have a slash"
  "relatives ann ann"     => "two relatives have the same name"
  "network loss=101"      => "expected a percentage from 0 to 100"
  "network delay=0"       => "expected a delay from 1 to 4294967295 ticks"
  "network slow"          => "expected loss=PERCENT, repeat=PERCENT or delay=TICKS"
  "wait -1"               => "wait needs a number of ticks"
}

test "a line that's no command says what's expected" {
  expect mistake_in(each("relatives", "ann show")) is some(message)
    and message.contains("`NAME: ACTION`")
  expect mistake_in(each("ann:", "ann: dance")) is some(listed)
    and listed.starts_with("expected an action: add, set,")
}
