#!/bin/bash
# Checks that neither players who have left nor a busy player slow the built program, $PROGRAM, down.
# It compares the processor time of runs, so it doesn't matter how fast or how busy the machine is.
#
# Helpers come first, then a function for each check, and last the list of checks. A script is in
# NAME.txt, its report is in NAME.out, and a variable that holds a time ends in _ms.
set -eu

# The mildest of the slowdowns that these checks were written for took three times as long as it
# should. So two and a half times still catches that, and leaves the most room for noise.
allowed_percent=250
# Some runs are so short that starting up, and the clock's coarseness, outweigh any percentage.
allowed_extra_ms=300

failed=0

# Plays the script $1.txt, writes its report to $1.out, and prints the milliseconds that it took.
play() {
  local TIMEFORMAT='%U %S'
  { time "$PROGRAM" --top 0 "$1.txt" > "$1.out"; } 2> time.log || { cat time.log >&2; return 1; }
  awk '{ print int(1000 * ($1 + $2)) }' time.log
}

messages_sent() { awk '/^Messages/ { print $2 }' "$1.out"; }

expect_about() {
  local what=$1 took_ms=$2 expected_ms=$3
  if [ "$took_ms" -gt $((expected_ms * allowed_percent / 100 + allowed_extra_ms)) ]; then
    echo "$what: took $took_ms ms, and should take about $expected_ms"
    failed=1
  fi
}

# Each of these prints the lines of a script. In the first four, players come and then leave.

leave_at_once() { printf '0 crowd gone %d 0 0 1000 0\n0 disconnect gone*\n' "$1"; }
leave_all_in_sight() { printf '0 crowd gone 1000 0 0 0 0\n1 disconnect gone*\n'; }
leave_over_budget() { printf '0 crowd gone 3000 0 0 9000 5\n0 budget gone* 1\n30 disconnect gone*\n'; }

leave_in_parties() {
  awk 'BEGIN {
    for (t = 0; t < 90; t++) {
      print t, "crowd gone" t "_ 200 0 0 1000000 0"
      print t + 1, "disconnect gone" t "_*"
    }
  }'
}

stayers() { echo '0 crowd stay 3 0 0 10 1'; }

# Events of every kind for the stayers, from tick 100, when everyone else has left.
drawn_events() {
  awk 'BEGIN {
    srand(1)
    print "ticks 100000\ntimeout 4"
    for (t = 100; t < 100000; t += 5) {
      who = "stay" (1 + int(3 * rand())); n = int(101 * rand()); kind = int(5 * rand())
      if (kind == 0) print t, "walk", who "*", n % 3 - 1, 0
      if (kind == 1) print t, "teleport", who "*", 2 * n, 0
      if (kind == 2) print t, "loss", who "*", n
      if (kind == 3) print t, "budget", who "*", n % 5
      if (kind == 4) print t, "disconnect", who "*\n" t, "join", who, n, 0
    }
  }'
}

road() { awk 'BEGIN { for (i = 1; i <= 2500; i++) print 0, "join p" i, 90 * i, 0 }'; }
diagonal() { awk 'BEGIN { for (i = 1; i <= 2500; i++) print 0, "join p" i, 60 * i, 60 * i }'; }

# Each player wanders within the radius $1 of its place in the ring, at up to the speed $2.
ring() {
  awk -v radius="$1" -v speed="$2" 'BEGIN {
    for (i = 0; i < 2000; i++) {
      x = int(28000 * cos(i / 318.31)); y = int(28000 * sin(i / 318.31))
      print 0, "crowd p" i "_ 1", x, y, radius, speed
    }
  }'
}

standing_ring() { ring 0 0; }
wandering_ring() { ring 30 4; }

# A pair's long run takes no longer for a crowd that left at its first tick.
check_pair_after_crowd() {
  local pair_ms after_crowd_ms
  printf 'ticks 200000\nlatency 1 1\n1 join ann 0 0\n1 join bob 5 0\n' > pair.txt
  { cat pair.txt; leave_at_once 40000; } > after_crowd.txt
  after_crowd_ms=$(play after_crowd)
  pair_ms=$(play pair)
  expect_about "a pair, after a crowd has left" "$after_crowd_ms" "$pair_ms"
  diff - after_crowd.out <<END
40,002 players, 200,000 ticks

Encounters      total   on time      late    missed mean late
by walk             0         0         0         0         -
by teleport         0         0         0         0         -
by join             1         0         1         0       1.0

Late introductions: 1

Missed encounters: 0

Lost touch: 0

Connections per player: mean 1.0, peak 1 (ann)
Messages: 407996 sent, 0 lost
Searches: 8000
END
}

# Players leave in each of the given ways. Whatever the others do afterwards, the time for both is no
# more than the times for each.
check_events_after_leaving() {
  local way events_ms leaving_ms both_ms
  { stayers; drawn_events; } > events.txt
  events_ms=$(play events)
  for way in "$@"; do
    { stayers; $way; } > leaving.txt
    { cat leaving.txt; drawn_events; } > both.txt
    leaving_ms=$(play leaving)
    both_ms=$(play both)
    expect_about "drawn events, after $way" "$both_ms" $((leaving_ms + events_ms))
  done
}

# Each player who leaves doesn't make it slower for the next to leave.
check_leaving_scales() {
  local whole_ms tenth_ms
  leave_at_once 200000 > whole.txt
  leave_at_once 20000 > tenth.txt
  whole_ms=$(play whole)
  tenth_ms=$(play tenth)
  expect_about "a crowd that leaves at once" "$whole_ms" $((10 * tenth_ms))
}

# Each message takes about as long with a hub, who is the lookout of thousands, as without one.
check_busy_player() {
  local layout=$1 hub_position=$2 more_lines=${3-} plain_ms busy_ms
  { $layout; printf 'ticks 100\n%b\n' "$more_lines"; } > plain.txt
  { echo "0 join hub $hub_position"; cat plain.txt; } > busy.txt
  plain_ms=$(play plain)
  busy_ms=$(play busy)
  grep -qE '^Connections.* peak [0-9]{4} \(hub\)$' busy.out || { cat busy.out; exit 1; }
  expect_about "a busy player, $*" "$busy_ms" \
    $((plain_ms * $(messages_sent busy) / $(messages_sent plain)))
}

check_pair_after_crowd
check_events_after_leaving "leave_at_once 200000" leave_all_in_sight leave_over_budget leave_in_parties
check_leaving_scales

check_busy_player road "0 -500"
check_busy_player road "0 -500" "lookahead 100000\n0 walk * 7 3"
check_busy_player road "0 -500" "contacts 16\nrecheck 5\n0 loss 20"
check_busy_player diagonal "500 0"
check_busy_player standing_ring "0 0"
check_busy_player wandering_ring "0 0"

exit $failed
