5 players, 120 ticks

Encounters      total   on time      late    missed mean late
by walk             3         3         0         0         -
by teleport         2         0         1         1       3.0
by join             0         0         0         0         -

Late introductions: 1
  tick 50: bob and dee, by teleport, 3 ticks late

Missed encounters: 1
  tick 60: cy and eve, by teleport, in sight for 10 ticks

Lost touch: 0

Connections per player: mean 1.9, peak 4 (ann)
Messages: 1093 sent, 129 lost
Searches: 19

ann: mean 2.1, peak 4, ends with cy dee
bob: mean 1.8, peak 3, ends with cy
cy: mean 2.3, peak 3, ends with ann bob
dee: mean 1.3, peak 3, ends with ann
eve: mean 2.0, peak 4, ends offline
