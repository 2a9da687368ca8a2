2 players, 200 ticks

Encounters      total   on time      late    missed mean late
by walk             0         0         0         0         -
by teleport         0         0         0         0         -
by join             1         0         1         0       1.0

Late introductions: 1
  tick 0: ann and bob, by join, 1 tick late

Missed encounters: 0

Lost touch: 1
  tick 0: ann and bob, by join, out of touch for 150 ticks

Connections per player: mean 0.2, peak 1 (ann)
Messages: 160 sent, 100 lost
Searches: 62
