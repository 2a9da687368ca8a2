2 players, 100 ticks

Encounters      total   on time      late    missed mean late
by walk             0         0         0         0         -
by teleport         0         0         0         0         -
by join             1         0         1         0       1.0

Late introductions: 1
  tick 0: ann and bob, by join, 1 tick late

Missed encounters: 0

Lost touch: 0

Connections per player: mean 1.0, peak 1 (ann)
Messages: 202 sent, 0 lost
Searches: 4
