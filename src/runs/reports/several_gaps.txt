6 players, 300 ticks

Encounters      total   on time      late    missed mean late
by walk             0         0         0         0         -
by teleport         0         0         0         0         -
by join             3         0         3         0       2.3

Late introductions: 3
  tick 0: cy and dee, by join, 3 ticks late
  tick 0: ann and bob, by join, 2 ticks late
  and 1 more

Missed encounters: 0

Lost touch: 3
  tick 0: cy and dee, by join, out of touch for 24 ticks
  tick 0: eve and fay, by join, out of touch for 10 ticks
  and 1 more

Connections per player: mean 1.6, peak 3 (ann)
Messages: 3072 sent, 298 lost
Searches: 45
