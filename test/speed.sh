#!/bin/bash
# Tests that a large tree can be entered and merged in a reasonable time.
set -eu

# Prints the commands by which a relative enters a village: RELATIVE GENERATIONS PEOPLE_IN_EACH.
# All but the first generation have two parents.
village() {
  awk -v who="$1" -v generations="$2" -v width="$3" 'BEGIN {
    for (i = 0; i < generations * width; i++) {
      print who ": add p" i " Person" i
      if (i < width) continue
      above = (int(i / width) - 1) * width
      print who ": link p" (above + i * 7 % width) " p" i
      print who ": link p" (above + (i * 13 + 1) % width) " p" i
    }
  }'
}

# Ann and Bo have each entered the same 2,000 people, and Ann merges the duplicates.
{
  echo "relatives ann bo"
  village ann 10 200
  village bo 10 200
  echo settle
  seq 0 1999 | sed 's|.*|ann: merge p& bo/p&|'
  echo "ann: show"
} > duplicates
(ulimit -t 15; "$PROGRAM" run duplicates > out) || { echo "merging took over 15 seconds"; exit 1; }
test "$(grep -c '^  Person.* = ' out)" = 2000
test "$(grep -c '^    parent: ' out)" = 3600
