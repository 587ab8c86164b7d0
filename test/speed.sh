#!/bin/bash
# Tests that a large tree can be entered and merged in a reasonable time.
set -eu

# Prints the commands by which a relative enters a village: RELATIVE GENERATIONS PEOPLE_IN_EACH.
# All but the first generation have two parents.
village() {
  awk -v who="$1" -v generations="$2" -v width="$3" 'BEGIN {
    for (i = 0; i < generations * width; i++) {
      print who ": add p" i " Person" i
      if (i < width) continue
      above = (int(i / width) - 1) * width
      print who ": link p" (above + i * 7 % width) " p" i
      print who ": link p" (above + (i * 13 + 1) % width) " p" i
    }
  }'
}

# Ann and Bo have each entered the same 2,000 people, and Ann merges the duplicates.
{
  echo "relatives ann bo"
  village ann 10 200
  village bo 10 200
  echo settle
  seq 0 1999 | sed 's|.*|ann: merge p& bo/p&|'
  echo "ann: show"
} > duplicates
(ulimit -t 15; "$PROGRAM" run duplicates > out) || { echo "merging took over 15 seconds"; exit 1; }
test "$(grep -c '^  Person.* = ' out)" = 2000
test "$(grep -c '^    parent: ' out)" = 3600

# Prints the processor time that a script takes, in milliseconds.
time_of() {
  TIMEFORMAT=%3U
  { time "$PROGRAM" run "$1" > out; } 2>&1 | tr -d .,
}

# Puts a script's links and merges after its other commands, in the order that a filter gives.
reordered() {
  grep -vE ': (link|merge) ' "$1"
  grep -E ': (link|merge) ' "$1" | $2
}

shuffle() { awk '{ print NR * 7919 % 10007, $0 }' | sort -n | cut -d ' ' -f 2-; }
reverse() { awk '{ print NR, $0 }' | sort -nr | cut -d ' ' -f 2-; }

# Whatever a tree's shape, and whatever order it's entered in, a harmless link or merge shouldn't
# cost far more than setting a detail. The two are compared so that the machine's speed drops out.
code=0
for shape in "3 600" "20 90" "900 2"; do
  { echo "relatives ann bo"; village ann $shape; } > entered
  { cat entered; village bo $shape; echo settle; seq 0 1799 | sed 's|.*|ann: merge p& bo/p&|'; } > merged
  reordered entered reverse > youngest_first
  reordered entered shuffle > shuffled
  for script in youngest_first shuffled merged; do
    sed -E 's/: (link|merge) ([^ ]*) /: set \2 note /' $script > details
    limit=$((10#$(time_of details) * 10 + 2000))
    taken=$((10#$(time_of $script)))
    test "$(grep -c '#' out)" = "$(grep -c : $script)"  # Every request made an edit.
    if [ $taken -gt $limit ]; then
      echo "$script, in generations and people of $shape: $taken ms, and the limit is $limit"
      code=1
    fi
  done
done
exit $code
