23 players, 90 ticks
Encounters that began before tick 30 count only for lost touch from then on.

Encounters      total   on time      late    missed mean late
by walk             3         1         2         0       9.5
by teleport        22         0        22         0       4.0
by join            19         0        19         0       4.1

Late introductions: 43
  tick 64: fan1 and fan15, by walk, 16 ticks late
  tick 45: fan12 and far, by teleport, 7 ticks late
  tick 45: fan14 and far, by teleport, 6 ticks late
  and 40 more

Missed encounters: 0

Lost touch: 198
  tick 0: fan12 and fan15, by join, out of touch for 53 ticks
  tick 0: fan16 and fan17, by join, out of touch for 53 ticks
  tick 0: fan15 and fan16, by join, out of touch for 52 ticks
  and 195 more

Connections per player: mean 16.5, peak 22 (fan2)
Messages: 14069 sent, 1427 lost
Searches: 57
Unsent: 19624 replaced, 1477 dropped, 321 still waiting
Sent per player and tick: mean 6.2, peak 12 (fan2)

Over budget: 23
  fan19: longest wait 22 ticks, behind for 60 ticks
  fan12: longest wait 21 ticks, behind for 60 ticks
  fan14: longest wait 21 ticks, behind for 60 ticks
  and 20 more
