#!/bin/bash
# Tests that the disputes of a large merged tree can be listed and settled in a reasonable time.
set -eu
. "$(dirname "$0")/helpers.sh"

# Ann and Bo have each entered the same 1,500 people under other names, and Ann merges them.
{
  echo "relatives ann bo"
  generations ann ann 150 10 neighbors
  generations bo bo 150 10 neighbors
  echo settle
  for_each 'merge p& bo/p&' 0 1499
} > merged

# Settling a merged person's detail costs about as much as a merge or two, even once a later edit
# would close a loop through everyone.
{
  cat merged
  printf '%s\n' "ann: add x X" "settle" "ann: link x p0" "bo: link p1499 ann/x" "settle"
  for_each 'set p& name Ada' 0 2 1499
  echo "ann: show"
} > settled
limit=$(limit_from merged 4 1000)
expect_within $limit settled
test "$(grep -c '^  Ada (' out)" = 750
test "$(grep -c 'Set aside' out)" = 1

{ cat merged; for_each 'choose p& name bo&' 0 1499; } > chosen
limit=$(limit_from merged 4 1000)
expect_within $limit chosen
test "$(grep -c '^ann#.* choose bo/' out)" = 1500

{ cat merged; yes "ann: show" | head -10; } > shown
{ cat merged; yes "ann: disputes" | head -10; } > listed
limit=$(limit_from shown 2 1000)
expect_within $limit listed
test "$(grep -c '^  name of ' out)" = 15000
