10 players, 200 ticks
Encounters that began before tick 10 count only for lost touch from then on.

Encounters      total   on time      late    missed mean late
by walk             0         0         0         0         -
by teleport         0         0         0         0         -
by join             0         0         0         0         -

Late introductions: 0

Missed encounters: 0

Lost touch: 45
  tick 0: f1 and f2, by join, out of touch for 150 ticks
  tick 0: f1 and f3, by join, out of touch for 150 ticks
  and 43 more

Connections per player: mean 2.0, peak 9 (f1)
Messages: 4501 sent, 2100 lost
Searches: 310
