21 players, 100 ticks

Encounters      total   on time      late    missed mean late
by walk             0         0         0         0         -
by teleport         0         0         0         0         -
by join             0         0         0         0         -

Late introductions: 0

Missed encounters: 0

Lost touch: 0

Connections per player: mean 6.7, peak 20 (mid)
Messages: 14341 sent, 0 lost
Searches: 42
