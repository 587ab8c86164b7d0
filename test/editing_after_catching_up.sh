#!/bin/bash
# Tests that a copy stays quick to edit once it has caught up. Each request looks through all of the
# copy's edits, which is slower if their texts are scattered in memory. That's too small a gap to
# time, so valgrind counts the visits to pages of memory, which a busy machine doesn't change.
set -euo pipefail
. "$(dirname "$0")/helpers.sh"

if ! command -v valgrind > /dev/null; then
  echo "it needs valgrind" > "$SKIP_FILE"
  exit 0
fi

# Runs a script into `out`, and prints how often it turned to a page of memory that wasn't among the
# last 16 that it used. Those are the misses of a cache with 16 lines, each as long as a page.
page_visits() {
  valgrind --tool=cachegrind --cache-sim=yes --D1=65536,16,4096 --LL=65536,16,4096 \
    --I1=32768,8,64 --cachegrind-out-file=/dev/null --log-file=counts "$PROGRAM" run "$1" > out \
    && awk '/D1  misses:/ { gsub(",", ""); print $4 }' counts | grep .
}

# One relative enters 350 people, whose edits then lie close together.
family 1 350 > alone
alone_visits=$(page_visits alone)

# Ends the test if a script takes more than a multiple of those visits: TIMES SCRIPT.
expect_visits_within() {
  local visits limit=$(($1 * alone_visits))
  visits=$(page_visits $2)
  expect_no_refusal $2
  if [ $visits -gt $limit ]; then
    echo "$2: it took $visits visits to pages, and the limit is $limit"
    exit 1
  fi
}

# Ten who take turns to enter as many people need about twice the visits, or four times if the edits
# that they catch up on are scattered.
family 10 35 settle > in_turns
expect_visits_within 3 in_turns

# Repeats mustn't spread out the edits that a copy keeps.
sed '1a network repeat=100' in_turns > with_repeats
expect_visits_within 3 with_repeats

# Nor must losses, though it takes more visits to ask for what's missing.
sed '1a network loss=10' in_turns > with_losses
expect_visits_within 4 with_losses
