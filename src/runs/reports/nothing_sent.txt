2 players, 12 ticks
Encounters that began before tick 8 count only for lost touch from then on.

Encounters      total   on time      late    missed mean late
by walk             0         0         0         0         -
by teleport         0         0         0         0         -
by join             0         0         0         0         -

Late introductions: 0

Missed encounters: 0

Lost touch: 0

Connections per player: mean 0.0, peak 0 (ann)
Messages: 0 sent, 0 lost
Searches: 3
Unsent: 0 replaced, 0 dropped, 0 still waiting
Sent per player and tick: mean 0.0, peak 0 (ann)

Over budget: 0

ann: mean 0.0, peak 0, ends offline
bob: mean 0.0, peak 0, ends alone
