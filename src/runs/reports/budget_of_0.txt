2 players, 10 ticks

Encounters      total   on time      late    missed mean late
by walk             0         0         0         0         -
by teleport         0         0         0         0         -
by join             1         0         1         0       1.0

Late introductions: 1
  tick 0: ann and bob, by join, 1 tick late

Missed encounters: 0

Lost touch: 0

Connections per player: mean 0.9, peak 1 (ann)
Messages: 15 sent, 0 lost
Searches: 2
Unsent: 4 replaced, 0 dropped, 1 still waiting
Sent per player and tick: mean 0.8, peak 1 (ann)

Over budget: 1
  bob: longest wait 5 ticks, behind for 5 ticks
