6 players, 60 ticks
Encounters that began before tick 20 count only for lost touch from then on.

Encounters      total   on time      late    missed mean late
by walk             0         0         0         0         -
by teleport         0         0         0         0         -
by join             0         0         0         0         -

Late introductions: 0

Missed encounters: 0

Lost touch: 0

Connections per player: mean 3.5, peak 5 (mid)
Messages: 1067 sent, 0 lost
Searches: 12
Unsent: 197 replaced, 0 dropped, 4 still waiting
Sent per player and tick: mean 2.9, peak 5 (n)

Over budget: 1
  mid: longest wait 5 ticks, behind for 40 ticks

mid: mean 4.8, peak 5, ends with n e s w far
n: mean 3.8, peak 4, ends with mid e w far
e: mean 3.9, peak 4, ends with mid n s far
s: mean 2.9, peak 3, ends with mid e w
w: mean 3.0, peak 4, ends with mid n s
far: mean 2.9, peak 3, ends with e
