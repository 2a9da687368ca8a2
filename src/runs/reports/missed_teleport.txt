2 players, 60 ticks

Encounters      total   on time      late    missed mean late
by walk             0         0         0         0         -
by teleport         1         0         0         1         -
by join             0         0         0         0         -

Late introductions: 0

Missed encounters: 1
  tick 40: ann and bob, by teleport, in sight for 20 ticks

Lost touch: 0

Connections per player: mean 0.8, peak 1 (ann)
Messages: 105 sent, 45 lost
Searches: 7
