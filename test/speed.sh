#!/bin/bash
# Checks that what shouldn't slow the built program, $PROGRAM, down doesn't. It compares the
# processor time of two runs, so it doesn't matter how fast or how busy the machine is.
set -eu

# Plays the script in the file $1, writes its report to $1.out, and prints the milliseconds it took.
play() {
  local TIMEFORMAT='%U %S'
  { time "$PROGRAM" --top 0 "$1" > "$1.out"; } 2> took || { cat took >&2; return 1; }
  awk '{ print int(1000 * ($1 + $2)) }' took
}

failed=0

# Takes what was played, the milliseconds it took, and about how many it should have.
expect_about() {
  if [ "$2" -gt $((5 * $3 / 2 + 300)) ]; then
    echo "$1: took $2 ms, and should take about $3"
    failed=1
  fi
}

printf 'ticks 200000\nlatency 1 1\n1 join ann 0 0\n1 join bob 5 0\n' > pair
printf '0 crowd gone 40000 0 0 1000 0\n0 disconnect gone*\n' | cat pair - > after_crowd
with=$(play after_crowd)
without=$(play pair)
expect_about "a pair, after a crowd has left" "$with" "$without"
diff - after_crowd.out <<END
40,002 players, 200,000 ticks

Encounters      total   on time      late    missed mean late
by walk             0         0         0         0         -
by teleport         0         0         0         0         -
by join             1         0         1         0       1.0

Late introductions: 1

Missed encounters: 0

Lost touch: 0

Connections per player: mean 1.0, peak 1 (ann)
Messages: 407996 sent, 0 lost
Searches: 8000
END

exit $failed
