20 players, 40 ticks

Encounters      total   on time      late    missed mean late
by walk             0         0         0         0         -
by teleport         0         0         0         0         -
by join           190         0       190         0       7.6

Late introductions: 190

Missed encounters: 0

Lost touch: 0

Connections per player: mean 15.5, peak 19 (p1)
Messages: 7114 sent, 0 lost
Searches: 20
Unsent: 8016 replaced, 18 dropped, 397 still waiting
Sent per player and tick: mean 8.9, peak 10 (p1)

Over budget: 20

p1: mean 15.1, peak 19, ends with p2 p3 p4 p5 p6 p7 p8 p9 p10 p11 p12 p13 p14 p15 p16 p17 p18
p2: mean 15.1, peak 19, ends with p1 p3 p4 p5 p6 p7 p8 p9 p10 p11 p12 p13 p14 p15 p16 p17 p18
p3: mean 16.3, peak 19, ends with p1 p2 p4 p5 p6 p7 p8 p9 p10 p11 p12 p13 p14 p15 p16 p17 p18
p4: mean 16.4, peak 19, ends with p1 p2 p3 p5 p6 p7 p8 p9 p10 p11 p12 p13 p14 p15 p16 p17 p18
p5: mean 15.9, peak 19, ends with p1 p2 p3 p4 p6 p7 p8 p9 p10 p11 p12 p13 p14 p15 p16 p17 p18
p6: mean 15.1, peak 19, ends with p1 p2 p3 p4 p5 p7 p8 p9 p10 p11 p12 p13 p14 p15 p16 p17 p18
p7: mean 16.3, peak 19, ends with p1 p2 p3 p4 p5 p6 p8 p9 p10 p11 p12 p13 p14 p15 p16 p17 p18
p8: mean 15.1, peak 19, ends with p1 p2 p3 p4 p5 p6 p7 p9 p10 p11 p12 p13 p14 p15 p16 p17 p18
p9: mean 15.5, peak 19, ends with p1 p2 p3 p4 p5 p6 p7 p8 p10 p11 p12 p13 p14 p15 p16 p17 p18
p10: mean 16.5, peak 19, ends with p1 p2 p3 p4 p5 p6 p7 p8 p9 p11 p12 p13 p14 p15 p16 p17 p18
p11: mean 15.7, peak 19, ends with p2 p3 p4 p5 p6 p7 p8 p9 p10 p12 p13 p14 p15 p16 p17 p18 p19
p12: mean 15.6, peak 19, ends with p3 p4 p5 p6 p7 p8 p9 p10 p11 p13 p14 p15 p16 p17 p18 p19 p20
p13: mean 15.5, peak 19, ends with p3 p4 p5 p6 p7 p8 p9 p10 p11 p12 p14 p15 p16 p17 p18 p19 p20
p14: mean 16.1, peak 19, ends with p3 p4 p5 p6 p7 p8 p9 p10 p11 p12 p13 p15 p16 p17 p18 p19 p20
p15: mean 15.9, peak 19, ends with p3 p4 p5 p6 p7 p8 p9 p10 p11 p12 p13 p14 p16 p17 p18 p19 p20
p16: mean 15.5, peak 19, ends with p3 p4 p5 p6 p7 p8 p9 p10 p11 p12 p13 p14 p15 p17 p18 p19 p20
p17: mean 15.7, peak 19, ends with p3 p4 p5 p6 p7 p8 p9 p10 p11 p12 p13 p14 p15 p16 p18 p19 p20
p18: mean 15.0, peak 19, ends with p3 p4 p5 p6 p7 p8 p9 p10 p11 p12 p13 p14 p15 p16 p17 p19 p20
p19: mean 13.5, peak 17, ends with p3 p4 p5 p6 p7 p8 p9 p10 p11 p12 p13 p14 p15 p16 p17 p18 p20
p20: mean 14.1, peak 17, ends with p3 p4 p5 p6 p7 p8 p9 p10 p11 p12 p13 p14 p15 p16 p17 p18 p19
