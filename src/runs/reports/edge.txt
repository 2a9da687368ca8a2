3 players, 100 ticks

Encounters      total   on time      late    missed mean late
by walk             3         3         0         0         -
by teleport         0         0         0         0         -
by join             0         0         0         0         -

Late introductions: 0

Missed encounters: 0

Lost touch: 0

Connections per player: mean 1.4, peak 2 (ann)
Messages: 441 sent, 0 lost
Searches: 3

ann: mean 1.1, peak 2, ends with cy
bob: mean 1.1, peak 2, ends with cy
cy: mean 1.9, peak 2, ends with ann bob
