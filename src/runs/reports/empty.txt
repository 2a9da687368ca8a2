0 players, 100 ticks

Encounters      total   on time      late    missed mean late
by walk             0         0         0         0         -
by teleport         0         0         0         0         -
by join             0         0         0         0         -

Late introductions: 0

Missed encounters: 0

Lost touch: 0

Connections per player: mean -
Messages: 0 sent, 0 lost
Searches: 0
