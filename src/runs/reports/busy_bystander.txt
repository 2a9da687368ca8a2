81 players, 50 ticks

Encounters      total   on time      late    missed mean late
by walk             6         6         0         0         -
by teleport         3         0         2         1       2.0
by join            79         0        79         0       9.1

Late introductions: 81
  tick 0: p79 and p80, by join, 14 ticks late
  tick 0: p46 and p47, by join, 13 ticks late
  tick 0: p48 and p49, by join, 13 ticks late
  and 78 more

Missed encounters: 1
  tick 35: p10 and p70, by teleport, in sight for 2 ticks

Lost touch: 0

Connections per player: mean 3.9, peak 80 (hub)
Messages: 20341 sent, 0 lost
Searches: 788
