#!/bin/bash
# Tests that a large tree can be entered and merged in a reasonable time.
set -eu
. "$(dirname "$0")/helpers.sh"

# Prints the commands by which a relative enters a village: RELATIVE GENERATIONS PEOPLE_IN_EACH.
village() { generations $1 Person $2 $3 scattered; }

# Ann and Bo have each entered the same 2,000 people, and Ann merges the duplicates.
{
  echo "relatives ann bo"
  village ann 10 200
  village bo 10 200
  echo settle
  for_each 'merge p& bo/p&' 0 1999
  echo "ann: show"
} > duplicates
expect_within 15000 duplicates
test "$(grep -c '^  Person.* = ' out)" = 2000
test "$(grep -c '^    parent: ' out)" = 3600

# Whatever a tree's shape, and whatever order it's entered in, a harmless link or merge shouldn't
# cost far more than setting a detail.
for size in "3 600" "20 90" "900 2"; do
  { echo "relatives ann bo"; village ann $size; } > entered
  { cat entered; village bo $size; echo settle; for_each 'merge p& bo/p&' 0 1799; } > merged
  links_last reverse < entered > youngest_first
  links_last shuffle < entered > shuffled
  for script in youngest_first shuffled merged; do
    sed -E 's/: (link|merge) ([^ ]*) /: set \2 note /' $script > details
    limit=$(limit_from details 10 2000)
    expect_within $limit $script "in generations and people of $size"
    expect_no_refusal $script
  done
done
