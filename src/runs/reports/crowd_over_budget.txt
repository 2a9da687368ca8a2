20 players, 120 ticks
Encounters that began before tick 40 count only for lost touch from then on.

Encounters      total   on time      late    missed mean late
by walk            69        58        10         1       4.1
by teleport         4         0         4         0       3.8
by join             0         0         0         0         -

Late introductions: 14
  tick 40: fan13 and fan18, by walk, 18 ticks late
  tick 48: fan11 and fan18, by walk, 7 ticks late
  and 12 more

Missed encounters: 1
  tick 43: fan2 and fan16, by walk, in sight for 5 ticks

Lost touch: 12
  tick 0: fan11 and fan16, by join, out of touch for 19 ticks
  tick 17: fan15 and fan16, by walk, out of touch for 18 ticks
  and 10 more

Connections per player: mean 6.8, peak 15 (fan13)
Messages: 8696 sent, 821 lost
Searches: 58
Unsent: 7764 replaced, 304 dropped, 66 still waiting
Sent per player and tick: mean 3.9, peak 4 (fan1)

Over budget: 20
  fan1: longest wait 4 ticks, behind for 73 ticks
  fan3: longest wait 4 ticks, behind for 79 ticks
  and 18 more
