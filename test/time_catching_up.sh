#!/bin/bash
# Tests that a large family can catch up in a reasonable time.
set -eu
. "$(dirname "$0")/helpers.sh"

# Settling after each relative takes over 20 times as long as entering alone, and catching up
# shouldn't take longer.
family 40 100 > entered
limit=$(limit_from entered 20 1000)
limit=$(whole_seconds $limit)

# Takes a script that ends with `status`.
expect_caught_up() {
  expect_within $limit $1
  test "$(grep -c 'online, 31,960 edits' out)" = 40
}

{ cat entered; printf '%s\n' settle status; } > apart
expect_caught_up apart

# However edits reach a copy out of order, it's as quick: in answers to summaries, or from its disk.
{ sed '1a network loss=100' entered; printf '%s\n' "network loss=0" settle status; } > asked_for
expect_caught_up asked_for

{ cat entered; echo settle; seq 0 19 | sed 's/.*/r&: restart/'; echo status; } > restarted
expect_caught_up restarted
