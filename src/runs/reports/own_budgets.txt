4 players, 70 ticks

Encounters      total   on time      late    missed mean late
by walk             0         0         0         0         -
by teleport         0         0         0         0         -
by join             9         0         6         3       2.8

Late introductions: 6
  tick 0: tab2 and bob, by join, 6 ticks late
  tick 0: ann and tab2, by join, 3 ticks late
  tick 0: tab1 and bob, by join, 3 ticks late
  tick 0: ann and bob, by join, 2 ticks late
  tick 0: tab1 and tab2, by join, 2 ticks late
  tick 0: ann and tab1, by join, 1 tick late

Missed encounters: 3
  tick 45: ann and tab2, by join, in sight for 25 ticks
  tick 45: tab1 and tab2, by join, in sight for 25 ticks
  tick 45: tab2 and bob, by join, in sight for 25 ticks

Lost touch: 5
  tick 0: tab2 and bob, by join, out of touch for 18 ticks
  tick 0: ann and tab2, by join, out of touch for 17 ticks
  tick 0: tab1 and tab2, by join, out of touch for 17 ticks
  tick 0: tab1 and bob, by join, out of touch for 16 ticks
  tick 0: ann and tab1, by join, out of touch for 14 ticks

Connections per player: mean 2.0, peak 3 (ann)
Messages: 377 sent, 0 lost
Searches: 42
Unsent: 181 replaced, 22 dropped, 5 still waiting
Sent per player and tick: mean 1.4, peak 3 (tab1)

Over budget: 4
  tab1: longest wait 16 ticks, behind for 34 ticks
  tab2: longest wait 16 ticks, behind for 59 ticks
  ann: longest wait 2 ticks, behind for 36 ticks
  bob: longest wait 2 ticks, behind for 23 ticks
