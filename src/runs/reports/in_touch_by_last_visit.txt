2 players, 100 ticks

Encounters      total   on time      late    missed mean late
by walk             0         0         0         0         -
by teleport         0         0         0         0         -
by join             2         1         1         0       1.0

Late introductions: 1
  tick 0: ann and bob, by join, 1 tick late

Missed encounters: 0

Lost touch: 0

Connections per player: mean 0.8, peak 1 (ann)
Messages: 121 sent, 0 lost
Searches: 10
Unsent: 8 replaced, 2 dropped, 0 still waiting
Sent per player and tick: mean 0.8, peak 2 (ann)

Over budget: 1
  bob: longest wait 9 ticks, behind for 9 ticks
