2 players, 200 ticks
Encounters that began before tick 199 count only for lost touch from then on.

Encounters      total   on time      late    missed mean late
by walk             0         0         0         0         -
by teleport         0         0         0         0         -
by join             0         0         0         0         -

Late introductions: 0

Missed encounters: 0

Lost touch: 1
  tick 0: ann and bob, by join, out of touch for 1 tick

Connections per player: mean 0.2, peak 1 (ann)
Messages: 160 sent, 100 lost
Searches: 62
