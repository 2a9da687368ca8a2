10 players, 120 ticks
Encounters that began before tick 60 count only for lost touch from then on.

Encounters      total   on time      late    missed mean late
by walk             0         0         0         0         -
by teleport         0         0         0         0         -
by join             1         0         1         0      12.0

Late introductions: 1
  tick 60: gus and hal, by join, 12 ticks late

Missed encounters: 0

Lost touch: 3
  tick 59: cy and dee, by join, out of touch for 20 ticks
  tick 60: gus and hal, by join, out of touch for 20 ticks
  tick 0: ann and bob, by join, out of touch for 12 ticks

Connections per player: mean 1.5, peak 5 (gus)
Messages: 1528 sent, 260 lost
Searches: 39
