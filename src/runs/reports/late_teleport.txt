2 players, 60 ticks

Encounters      total   on time      late    missed mean late
by walk             0         0         0         0         -
by teleport         1         0         1         0       3.0
by join             0         0         0         0         -

Late introductions: 1
  tick 40: ann and bob, by teleport, 3 ticks late

Missed encounters: 0

Lost touch: 0

Connections per player: mean 0.9, peak 1 (ann)
Messages: 118 sent, 0 lost
Searches: 4
