#!/bin/bash
# Checks that what shouldn't slow the built program, $PROGRAM, down doesn't. It compares the
# processor time of two runs, so it doesn't matter how fast or how busy the machine is.
set -eu

# Plays the script in the file $1, writes its report to $1.out, and prints the milliseconds it took.
play() {
  local TIMEFORMAT='%U %S'
  { time "$PROGRAM" --top 0 "$1" > "$1.out"; } 2> took || { cat took >&2; return 1; }
  awk '{ print int(1000 * ($1 + $2)) }' took
}

failed=0

# Takes what was played, the milliseconds it took, and about how many it should have.
expect_about() {
  if [ "$2" -gt $((5 * $3 / 2 + 300)) ]; then
    echo "$1: took $2 ms, and should take about $3"
    failed=1
  fi
}

printf 'ticks 200000\nlatency 1 1\n1 join ann 0 0\n1 join bob 5 0\n' > pair
printf '0 crowd gone 40000 0 0 1000 0\n0 disconnect gone*\n' | cat pair - > after_crowd
with=$(play after_crowd)
without=$(play pair)
expect_about "a pair, after a crowd has left" "$with" "$without"
diff - after_crowd.out <<END
40,002 players, 200,000 ticks

Encounters      total   on time      late    missed mean late
by walk             0         0         0         0         -
by teleport         0         0         0         0         -
by join             1         0         1         0       1.0

Late introductions: 1

Missed encounters: 0

Lost touch: 0

Connections per player: mean 1.0, peak 1 (ann)
Messages: 407996 sent, 0 lost
Searches: 8000
END

# Players may leave in any of these ways. Whatever the others do afterwards, the time for both is no
# more than the times for each.
printf '0 crowd gone 200000 0 0 1000 0\n0 disconnect gone*\n' > at_once
printf '0 crowd gone 1000 0 0 0 0\n1 disconnect gone*\n' > all_in_sight
printf '0 crowd gone 3000 0 0 9000 5\n0 budget gone* 1\n30 disconnect gone*\n' > over_budget
awk 'BEGIN {
  for (t = 0; t < 90; t++) {
    print t, "crowd gone" t "_ 200 0 0 1000000 0"
    print t + 1, "disconnect gone" t "_*"
  }
}' > in_parties
awk 'BEGIN {
  srand(1)
  print "ticks 100000\ntimeout 4"
  for (t = 100; t < 100000; t += 5) {
    who = "stay" (1 + int(3 * rand())); n = int(101 * rand()); kind = int(5 * rand())
    if (kind == 0) print t, "walk", who "*", n % 3 - 1, 0
    if (kind == 1) print t, "teleport", who "*", 2 * n, 0
    if (kind == 2) print t, "loss", who "*", n
    if (kind == 3) print t, "budget", who "*", n % 5
    if (kind == 4) print t, "disconnect", who "*\n" t, "join", who, n, 0
  }
}' > drawn
stayers='0 crowd stay 3 0 0 10 1'
echo "$stayers" | cat - drawn > later
later=$(play later)
for way in at_once all_in_sight over_budget in_parties; do
  echo "$stayers" | cat - $way > earlier
  cat earlier drawn > both
  earlier=$(play earlier)
  both=$(play both)
  expect_about "drawn events, after players left $way" "$both" $((earlier + later))
done

# Nor does each player who leaves make it slower for the next to leave.
sed s/200000/20000/ at_once > tenth
whole=$(play at_once)
tenth=$(play tenth)
expect_about "a crowd that leaves at once" "$whole" $((10 * tenth))

sent() { awk '/^Messages/ { print $2 }' "$1.out"; }

# Plays the layout $1 and the lines $3, with and without a busy player at $2. Each message should
# take about as long either way.
try_hub() {
  printf 'ticks 100\n%b\n' "$3" | cat "$1" - > plain
  echo "0 join hub $2" | cat - plain > busy
  without=$(play plain)
  with=$(play busy)
  grep -qE '^Connections.* peak [0-9]{4} \(hub\)$' busy.out || { cat busy.out; exit 1; }
  expect_about "a busy player, $*" "$with" $((without * $(sent busy) / $(sent plain)))
}

awk 'BEGIN { for (i = 1; i <= 2500; i++) print 0, "join p" i, 90 * i, 0 }' > road
try_hub road "0 -500" ""
try_hub road "0 -500" "lookahead 100000\n0 walk * 7 3"
try_hub road "0 -500" "contacts 16\nrecheck 5\n0 loss 20"

awk 'BEGIN { for (i = 1; i <= 2500; i++) print 0, "join p" i, 60 * i, 60 * i }' > diagonal
try_hub diagonal "500 0" ""

awk 'BEGIN {
  for (i = 0; i < 2000; i++) {
    print 0, "crowd p" i "_ 1", int(28000 * cos(i / 318.31)), int(28000 * sin(i / 318.31)), 0, 0
  }
}' > ring
try_hub ring "0 0" ""
sed 's/0 0$/30 4/' ring > wandering_ring
try_hub wandering_ring "0 0" ""

exit $failed
