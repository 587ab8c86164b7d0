# What the scripts on the program's speed share. They read this file with `.`, and it isn't a test.

# Prints the commands by which a relative enters equal generations, oldest first:
# RELATIVE NAME GENERATIONS PEOPLE_IN_EACH SHAPE. Person 7 has the tag p7, and is called NAME7.
# Everyone but the first generation has two parents in the one above, and SHAPE says which.
generations() {
  awk -v who="$1" -v name="$2" -v count="$3" -v width="$4" -v shape="$5" '
    # Where in the generation above to find parent 0 or 1 of the person at this place in theirs.
    function parent(place, which) {
      if (shape == "couples") return int(place / 2) + which * width / 2  # Each has two children.
      if (shape == "neighbors") return (place + which) % width
      if (shape == "scattered") return (which ? place * 13 + 1 : place * 7) % width
      print "there is no shape called " shape > "/dev/stderr"
      exit 1
    }

    BEGIN {
      for (i = 0; i < count * width; i++) {
        print who ": add p" i " " name i
        if (i < width) continue
        above = i - i % width - width
        print who ": link p" (above + parent(i % width, 0)) " p" i
        print who ": link p" (above + parent(i % width, 1)) " p" i
      }
    }'
}

# Prints a script in which r0, r1 and so on each enter their own people, with six details each:
# RELATIVES PEOPLE_EACH [COMMAND]. The command comes after each relative's turn.
family() {
  awk -v relatives="$1" -v people="$2" -v command="${3:-}" 'BEGIN {
    printf "relatives"; for (r = 0; r < relatives; r++) printf " r" r; print ""
    split("born died home job birthplace burial", detail)
    for (r = 0; r < relatives; r++) {
      for (i = 0; i < people; i++) {
        print "r" r ": add p" i " Person" i
        for (d = 1; d <= 6; d++) print "r" r ": set p" i " " detail[d] " " i
        if (i) print "r" r ": link p" i " p" int((i - 1) / 2)
      }
      if (command) print command
    }
  }'
}

# Prints a request of Ann's for each number, which & stands for: REQUEST FIRST [STEP] LAST.
for_each() { seq "${@:2}" | sed "s|.*|ann: $1|"; }

# These two put lines in another order, and `cat` leaves them as they are.
shuffle() { awk '{ print NR * 7919 % 10007, $0 }' | sort -n | cut -d ' ' -f 2-; }
reverse() { awk '{ print NR, $0 }' | sort -nr | cut -d ' ' -f 2-; }

# Moves the links in its input after the other commands, and puts them in an order: ORDER.
links_last() {
  local commands
  commands=$(cat)
  grep -v ': link ' <<< "$commands"
  grep ': link ' <<< "$commands" | $1
}

# Runs a script, and prints its processor time in milliseconds. What the script prints is in `out`.
time_of() {
  local TIMEFORMAT=%3U seconds
  seconds=$({ time "$PROGRAM" run "$1" > out 2>&3; } 3>&2 2>&1) || return
  echo $((10#${seconds//[.,]/}))
}

# Prints a time limit in milliseconds: SCRIPT TIMES SPARE_MILLISECONDS. It's a multiple of what
# another script takes, so that the machine's speed drops out.
limit_from() {
  local taken
  taken=$(time_of "$1") || return
  echo $((taken * $2 + $3))
}

# Rounds a limit down.
whole_seconds() { echo $(($1 / 1000 * 1000)); }

# Runs a script into `out`, and ends the test if it fails or is late: MILLISECONDS SCRIPT [CASE].
expect_within() {
  local taken
  if ! taken=$(ulimit -t $((($1 + 999) / 1000)); time_of "$2") || [ "$taken" -gt "$1" ]; then
    echo "$2${3:+, $3}: failed, or didn't finish in $1 ms"
    exit 1
  fi
}

# Checks that each request in the script that was just run made an edit: SCRIPT.
expect_no_refusal() {
  test "$(grep -c '^[a-z0-9]*#' out)" = "$(grep : "$1" | grep -vc show)"
}
