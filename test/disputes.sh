#!/bin/bash
# Tests that the disputes of a large merged tree can be listed and settled in a reasonable time.
set -eu

# Ann and Bo have each entered the same 1,500 people under other names, and Ann merges them. There
# are 150 generations, and all but the first have two parents.
awk 'BEGIN {
  print "relatives ann bo"
  for (side = 0; side < 2; side++) {
    who = side ? "bo" : "ann"
    for (i = 0; i < 1500; i++) {
      print who ": add p" i " " who i
      if (i >= 10) print who ": link p" (i - 10) " p" i
      if (i >= 10) print who ": link p" (i - i % 10 - 10 + (i + 1) % 10) " p" i
    }
  }
  print "settle"
  for (i = 0; i < 1500; i++) print "ann: merge p" i " bo/p" i
}' > merged

# Prints the processor time that a script takes, in milliseconds.
time_of() {
  TIMEFORMAT=%3U
  { time "$PROGRAM" run "$1" > out; } 2>&1 | tr -d .,
}

# Checks that a script takes at most some times as long as another: SCRIPT TIMES OTHER.
expect_within() {
  limit=$((10#$(time_of $3) * $2 + 1000))
  taken=$((10#$(time_of $1)))
  if [ $taken -gt $limit ]; then
    echo "$1: $taken ms, and the limit is $limit"
    exit 1
  fi
}

# Settling a merged person's detail costs about as much as a merge or two, even once a later edit
# would close a loop through everyone.
{
  cat merged
  printf '%s\n' "ann: add x X" "settle" "ann: link x p0" "bo: link p1499 ann/x" "settle"
  seq 0 2 1499 | sed 's|.*|ann: set p& name Ada|'
  echo "ann: show"
} > settled
expect_within settled 4 merged
test "$(grep -c '^  Ada (' out)" = 750
test "$(grep -c 'Set aside' out)" = 1

{ cat merged; seq 0 1499 | sed 's|.*|ann: choose p& name bo&|'; } > chosen
expect_within chosen 4 merged
test "$(grep -c '^ann#.* choose bo/' out)" = 1500

{ cat merged; yes "ann: show" | head -10; } > shown
{ cat merged; yes "ann: disputes" | head -10; } > listed
expect_within listed 2 shown
test "$(grep -c '^  name of ' out)" = 15000
