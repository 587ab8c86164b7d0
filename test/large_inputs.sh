#!/bin/sh
# Runs a large tree, a very long loop and a long random story through the built program.
set -eu

# Ann enters 3,000 people offline, each with two parents as far as they go, and then syncs.
awk 'BEGIN {
  print "relatives ann bo cy"
  print "network loss=30 repeat=20 delay=5"
  print "ann: offline"
  for (i = 0; i < 3000; i++) {
    print "ann: add p" i " Person" i
    print "ann: set p" i " born " i
    if (i > 0) print "ann: link p" i " p" int((i - 1) / 2)
  }
  print "ann: online"
  print "settle"
  print "cy: restart"
  print "cy: show"
}' | "$PROGRAM" run > out
grep -q "^cy's tree, from 8,999 edits:" out
test "$(grep -c '^    parent: ' out)" = 2999

# Ann links 1,000 generations while Bo merges the first with the last. One link has to give way.
awk 'BEGIN {
  print "relatives ann bo"
  for (i = 0; i < 1000; i++) print "ann: add p" i " Person" i
  print "settle"
  print "bo: offline"
  print "bo: merge ann/p0 ann/p999"
  for (i = 1; i < 1000; i++) print "ann: link p" (i - 1) " p" i
  print "bo: online"
  print "settle"
  print "bo: show"
}' | "$PROGRAM" run > out
test "$(grep 'Set aside' out)" = '  Set aside: ann#1999 link ann/p998 ann/p999'
test "$(grep -c ', by ' out)" = 1000

# One detail is corrected 5,000 times, and only a value that was set apart is still disputed.
{
  printf '%s\n' "relatives ann bo" "ann: add tom Tom" "settle" "bo: set ann/tom born 0"
  seq 1 5000 | sed 's/^/ann: set tom born /'
  printf '%s\n' "settle" "bo: restart" "bo: show"
} | "$PROGRAM" run > out
test "$(grep Disputed out)" = '    Disputed born: 0 or 5000'

# Ann removes 3,000 people while Bo gives every third one a date. Just those stay.
{
  echo "relatives ann bo"
  seq 1 3000 | sed 's/.*/ann: add p& Person&/'
  echo settle
  seq 1 3000 | sed 's/^/ann: remove p/'
  seq 3 3 3000 | sed 's|.*|bo: set ann/p& born &|'
  printf '%s\n' "settle" "bo: restart" "bo: show" "bo: log"
} | "$PROGRAM" run > out
test "$(grep -c '^  Person' out)" = 1000
test "$(grep -c '^  Held back: ' out)" = 1000
test "$(grep -c 'removed by' out)" = 2000

"$PROGRAM" check --runs 1 --steps 3000 --relatives 6
"$PROGRAM" check --runs 300
