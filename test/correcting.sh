#!/bin/bash
# Tests that a large tree can be corrected in a reasonable time, whatever order it was entered in.
set -eu

shuffle() { awk '{ print NR * 7919 % 10007, $0 }' | sort -n | cut -d ' ' -f 2-; }
reverse() { awk '{ print NR, $0 }' | sort -nr | cut -d ' ' -f 2-; }

# Prints "PARENT CHILD" for equal generations with two children to each couple, oldest first:
# PEOPLE PEOPLE_IN_EACH.
parents() {
  awk -v size="$1" -v width="$2" 'BEGIN {
    for (child = width; child < size; child++) {
      father = child - child % width - width + int(child % width / 2)
      print "p" father, "p" child
      print "p" (father + width / 2), "p" child
    }
  }'
}

# Prints the commands that enter such a tree: RELATIVE PEOPLE PEOPLE_IN_EACH ORDER_OF_LINKS.
enter() {
  seq 0 $(($2 - 1)) | sed "s/.*/$1: add p& $1&/"
  parents $2 $3 | $4 | sed "s/^/$1: link /"
}

# Prints a request of Ann's for each of her entries, where & is its number: FIRST LAST REQUEST.
each() { seq $1 $2 | sed "s|.*|ann: $3|"; }

# Writes the scripts for trees of one shape, entered in one order: GENERATIONS ORDER_OF_LINKS.
write_scripts() {
  {
    echo "relatives ann"
    enter ann 3000 $((3000 / $1)) $2
    parents 3000 $((3000 / $1)) | tail -400 | sed 's/^/ann: unlink /'
    each 2800 2999 'remove p&'
  } > pruned

  { echo "relatives ann bo"; enter ann 1500 $((1500 / $1)) $2; enter bo 1500 $((1500 / $1)) $2; } > two
  echo settle >> two
  { cat two; each 0 1499 'merge p& bo/p&'; } > merged
  { cat merged; each 0 1499 'separate p& bo/p&'; } > separated

  # Bo's link would make the oldest their own ancestor, so it's set aside.
  {
    cat two
    printf '%s\n' "ann: merge p0 bo/p0" "bo: link ann/p1499 p0" settle
    each 1 1499 'merge p& bo/p&'
    each 0 1499 'choose p& name bo&'
    echo "ann: show"
  } > looped
}

# Prints the processor time that a script takes, in milliseconds.
time_of() {
  TIMEFORMAT=%3U
  { time "$PROGRAM" run "$1" > out; } 2>&1 | tr -d .,
}

# Each script is compared with entering and merging two copies, so that the machine's speed drops
# out. That takes a second or two.
write_scripts 15 cat
limit=$((10#$(time_of merged) * 15 / 1000 + 1))

code=0
expect_quick() {
  if (ulimit -t $limit; "$PROGRAM" run $1 > out); then
    # Every request made an edit.
    test "$(grep -c '^[a-z]*#' out)" = "$(grep : $1 | grep -vc show)"
  else
    echo "$1, $2: didn't finish in $limit seconds"
    code=1
  fi
}

for order in reverse cat; do
  write_scripts 15 $order
  for script in pruned separated looped; do expect_quick $script "linked in the order of $order"; done
done

write_scripts 750 reverse
expect_quick pruned "750 generations deep"
exit $code
