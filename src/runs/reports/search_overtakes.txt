6 players, 50 ticks

Encounters      total   on time      late    missed mean late
by walk             0         0         0         0         -
by teleport         2         0         2         0       2.0
by join             7         0         7         0       2.1

Late introductions: 9
  tick 0: cy and dee, by join, 3 ticks late
  tick 0: ann and bob, by join, 2 ticks late
  tick 0: ann and cy, by join, 2 ticks late
  tick 0: ann and dee, by join, 2 ticks late
  tick 0: bob and cy, by join, 2 ticks late
  tick 0: bob and dee, by join, 2 ticks late
  tick 0: eve and fay, by join, 2 ticks late
  tick 30: ann and eve, by teleport, 2 ticks late
  tick 30: ann and fay, by teleport, 2 ticks late

Missed encounters: 0

Lost touch: 0

Connections per player: mean 3.9, peak 5 (ann)
Messages: 1105 sent, 0 lost
Searches: 7
Unsent: 93 replaced, 1 dropped, 4 still waiting
Sent per player and tick: mean 3.7, peak 7 (ann)

Over budget: 1
  ann: longest wait 4 ticks, behind for 30 ticks
