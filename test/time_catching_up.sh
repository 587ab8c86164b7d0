#!/bin/bash
# Tests that a large family can catch up in a reasonable time.
set -eu
. "$(dirname "$0")/helpers.sh"

# Forty relatives each enter 100 people with six details.
family() {
  awk 'BEGIN {
    printf "relatives"; for (r = 0; r < 40; r++) printf " r" r; print ""
    split("born died home job birthplace burial", detail)
    for (r = 0; r < 40; r++) {
      for (i = 0; i < 100; i++) {
        print "r" r ": add p" i " Person" i
        for (d = 1; d <= 6; d++) print "r" r ": set p" i " " detail[d] " " i
        if (i) print "r" r ": link p" i " p" int((i - 1) / 2)
      }
    }
  }'
}

# Settling after each relative takes over 20 times as long as entering alone, and catching up
# shouldn't take longer.
family > entered
limit=$(limit_from entered 20 1000)
limit=$(whole_seconds $limit)

# Takes a script that ends with `status`.
expect_caught_up() {
  expect_within $limit $1
  test "$(grep -c 'online, 31,960 edits' out)" = 40
}

{ cat entered; printf '%s\n' settle status; } > apart
expect_caught_up apart

# However edits reach a copy out of order, it's as quick: in answers to summaries, or from its disk.
{ sed '1a network loss=100' entered; printf '%s\n' "network loss=0" settle status; } > asked_for
expect_caught_up asked_for

{ cat entered; echo settle; seq 0 19 | sed 's/.*/r&: restart/'; echo status; } > restarted
expect_caught_up restarted
