#!/bin/bash
# Tests that a large tree can be corrected in a reasonable time, whatever order it was entered in.
set -eu
. "$(dirname "$0")/helpers.sh"

# Prints the commands by which a relative enters a tree: RELATIVE PEOPLE GENERATIONS ORDER_OF_LINKS.
enter() { generations $1 $1 $3 $(($2 / $3)) couples | links_last $4; }

# Writes the scripts for trees of one shape, entered in one order: GENERATIONS ORDER_OF_LINKS.
write_scripts() {
  # The youngest 200 are unlinked from their parents, and removed.
  {
    echo "relatives ann"
    enter ann 3000 $1 $2
    enter ann 3000 $1 cat | tail -400 | sed 's/: link /: unlink /'
    for_each 'remove p&' 2800 2999
  } > pruned

  { echo "relatives ann bo"; enter ann 1500 $1 $2; enter bo 1500 $1 $2; echo settle; } > two
  { cat two; for_each 'merge p& bo/p&' 0 1499; } > merged
  { cat merged; for_each 'separate p& bo/p&' 0 1499; } > separated

  # Bo's link would make the oldest their own ancestor, so it's set aside.
  {
    cat two
    printf '%s\n' "ann: merge p0 bo/p0" "bo: link ann/p1499 p0" settle
    for_each 'merge p& bo/p&' 1 1499
    for_each 'choose p& name bo&' 0 1499
    echo "ann: show"
  } > looped
}

# Each script is compared with entering and merging two copies, which takes a second or two.
write_scripts 15 cat
limit=$(limit_from merged 15 1000)
limit=$(whole_seconds $limit)

for order in reverse cat; do
  write_scripts 15 $order
  for script in pruned separated looped; do
    expect_within $limit $script "linked in the order of $order"
    expect_no_refusal $script
  done
done

write_scripts 750 reverse
expect_within $limit pruned "750 generations deep"
expect_no_refusal pruned
