#!/bin/bash
# Tests that a large family can catch up in a reasonable time.
set -eu

# Forty relatives each enter 100 people with six details.
family() {
  awk 'BEGIN {
    printf "relatives"; for (r = 0; r < 40; r++) printf " r" r; print ""
    split("born died home job birthplace burial", detail)
    for (r = 0; r < 40; r++) {
      for (i = 0; i < 100; i++) {
        print "r" r ": add p" i " Person" i
        for (d = 1; d <= 6; d++) print "r" r ": set p" i " " detail[d] " " i
        if (i) print "r" r ": link p" i " p" int((i - 1) / 2)
      }
    }
  }'
}

# Settling after each relative takes over 20 times as long as entering alone, and catching up
# shouldn't take longer. The two are compared so that the machine's speed drops out.
family > entered
TIMEFORMAT=%3U
entering=$({ time "$PROGRAM" run entered > out; } 2>&1 | tr -d .,)
limit=$((10#$entering * 20 / 1000 + 1))

code=0
expect_caught_up() {
  if (ulimit -t $limit; { cat "$1"; echo status; } | "$PROGRAM" run > out); then
    test "$(grep -c 'online, 31,960 edits' out)" = 40
  else
    echo "$1: didn't finish in $limit seconds"
    code=1
  fi
}

{ cat entered; echo settle; } > apart
expect_caught_up apart

# However edits reach a copy out of order, it's as quick: in answers to summaries, or from its disk.
{ sed '1a network loss=100' entered; echo "network loss=0"; echo settle; } > asked_for
expect_caught_up asked_for

{ cat apart; seq 0 19 | sed 's/.*/r&: restart/'; } > restarted
expect_caught_up restarted
exit $code
