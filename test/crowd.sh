#!/bin/sh
# Runs the built program, $PROGRAM, on a large crowd and on the largest numbers that a script allows.
set -eu

# 2,000 players lose a tenth of their messages. One crosses the map, and then 111 disconnect.
# At this density and speed, about 9,000 pairs walk into sight after the warmup. The peak of
# connections comes in the first ticks, when many pick the same senior player from the lobby.
"$PROGRAM" --players > out <<END
ticks 200
warmup 100
0 crowd fan 2000 0 0 2200 4
0 join ann -2000 -2000
0 loss 10
110 teleport ann 2000 2000
150 disconnect fan5*
END
grep -v ', ends ' out
awk '
  /^by walk/ { walks = $3 > 8000 && $4 >= 0.97 * $3 && $6 <= 0.002 * $3 }
  /^by teleport/ { teleport = $5 > 0 }
  /^Connections/ { connections = $5 + 0 < 12 && $7 < 70 }
  /, ends with/ { players++; chosen += NF - 7; if (NF - 7 >= 30) hoards = 1 }
  END { exit !(walks && teleport && connections && chosen < 10 * players && !hoards) }
' out

# 150 players in one square each have 149 contacts to greet. On a budget of 20, all of them use all
# of it, and are behind at every tick.
"$PROGRAM" --budget 20 --top 150 > out <<END
ticks 100
warmup 50
0 crowd fan 150 0 0 30 1
END
grep -v '^  ' out
grep -q '^Sent per player and tick: mean 20.0, peak 20 (fan1)$' out
test "$(grep -c 'behind for 50 ticks$' out)" = 150

# Under a cap, 150 players on one spot each end with exactly 16 contacts, including a far lookout.
"$PROGRAM" --players > out <<END
ticks 70
recheck 10
contacts 16
0 join far 0 0
0 crowd fan 150 0 0 0 0
40 teleport far 1000000000 0
END
grep -v ', ends ' out
test "$(grep -cE '^fan.*, ends with far( fan[0-9]+){15}$' out)" = 150

most=1000000000
"$PROGRAM" > out <<END
sight $most
lookahead $most
timeout $most
recheck $most
contacts $most
seed -9223372036854775808
0 join ann -$most -$most
0 join bob $most $most
0 crowd fan 20 $most -$most $most $most
20 walk ann $most $most
20 walk bob -$most -$most
END
grep -q '^22 players, 100 ticks$' out
