19 players, 30 ticks

Encounters      total   on time      late    missed mean late
by walk             0         0         0         0         -
by teleport         0         0         0         0         -
by join           171         0       171         0       4.1

Late introductions: 171

Missed encounters: 0

Lost touch: 0

Connections per player: mean 15.5, peak 18 (p3)
Messages: 15755 sent, 0 lost
Searches: 19

p1: mean 14.9, peak 17, ends with p2 p3 p4 p5 p6 p7 p8 p9 p10 p11 p12 p13 p14 p15 p16 p17
p2: mean 14.6, peak 17, ends with p1 p3 p4 p5 p6 p7 p8 p9 p10 p11 p12 p13 p14 p15 p16 p17
p3: mean 15.9, peak 18, ends with p1 p2 p4 p5 p6 p7 p8 p9 p10 p11 p12 p13 p14 p15 p16 p17
p4: mean 16.3, peak 18, ends with p1 p2 p3 p5 p6 p7 p8 p9 p10 p11 p12 p13 p14 p15 p16 p17
p5: mean 15.9, peak 18, ends with p1 p2 p3 p4 p6 p7 p8 p9 p10 p11 p12 p13 p14 p15 p16 p17
p6: mean 16.1, peak 18, ends with p1 p2 p3 p4 p5 p7 p8 p9 p10 p11 p12 p13 p14 p15 p16 p17
p7: mean 16.0, peak 18, ends with p1 p2 p3 p4 p5 p6 p8 p9 p10 p11 p12 p13 p14 p15 p16 p17
p8: mean 15.7, peak 18, ends with p1 p2 p3 p4 p5 p6 p7 p9 p10 p11 p12 p13 p14 p15 p16 p17
p9: mean 15.7, peak 18, ends with p1 p2 p3 p4 p5 p6 p7 p8 p10 p11 p12 p13 p14 p15 p16 p17
p10: mean 16.2, peak 18, ends with p2 p3 p4 p5 p6 p7 p8 p9 p11 p12 p13 p14 p15 p16 p17 p18
p11: mean 15.7, peak 18, ends with p3 p4 p5 p6 p7 p8 p9 p10 p12 p13 p14 p15 p16 p17 p18 p19
p12: mean 15.7, peak 18, ends with p3 p4 p5 p6 p7 p8 p9 p10 p11 p13 p14 p15 p16 p17 p18 p19
p13: mean 15.6, peak 18, ends with p3 p4 p5 p6 p7 p8 p9 p10 p11 p12 p14 p15 p16 p17 p18 p19
p14: mean 16.1, peak 18, ends with p3 p4 p5 p6 p7 p8 p9 p10 p11 p12 p13 p15 p16 p17 p18 p19
p15: mean 15.7, peak 18, ends with p3 p4 p5 p6 p7 p8 p9 p10 p11 p12 p13 p14 p16 p17 p18 p19
p16: mean 15.4, peak 18, ends with p3 p4 p5 p6 p7 p8 p9 p10 p11 p12 p13 p14 p15 p17 p18 p19
p17: mean 15.7, peak 18, ends with p3 p4 p5 p6 p7 p8 p9 p10 p11 p12 p13 p14 p15 p16 p18 p19
p18: mean 14.0, peak 16, ends with p3 p4 p5 p6 p7 p8 p9 p10 p11 p12 p13 p14 p15 p16 p17 p19
p19: mean 13.5, peak 16, ends with p3 p4 p5 p6 p7 p8 p9 p10 p11 p12 p13 p14 p15 p16 p17 p18
