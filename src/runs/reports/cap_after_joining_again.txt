19 players, 40 ticks

Encounters      total   on time      late    missed mean late
by walk             0         0         0         0         -
by teleport         0         0         0         0         -
by join           188         0       188         0       4.0

Late introductions: 188

Missed encounters: 0

Lost touch: 0

Connections per player: mean 15.3, peak 18 (f1)
Messages: 17516 sent, 0 lost
Searches: 20

f1: mean 14.2, peak 18, ends with f3 f4 f5 f6 f7 f8 f9 f10 f11 f12 f13 f14 f15 f16 f17 f18
f2: mean 13.6, peak 18, ends offline
f3: mean 15.6, peak 18, ends with f1 f4 f5 f6 f7 f8 f9 f10 f11 f12 f13 f14 f15 f16 f17 f18
f4: mean 15.9, peak 18, ends with f1 f3 f5 f6 f7 f8 f9 f10 f11 f12 f13 f14 f15 f16 f17 f18
f5: mean 15.6, peak 18, ends with f1 f3 f4 f6 f7 f8 f9 f10 f11 f12 f13 f14 f15 f16 f17 f18
f6: mean 15.8, peak 18, ends with f1 f3 f4 f5 f7 f8 f9 f10 f11 f12 f13 f14 f15 f16 f17 f18
f7: mean 15.7, peak 18, ends with f1 f3 f4 f5 f6 f8 f9 f10 f11 f12 f13 f14 f15 f16 f17 f18
f8: mean 15.5, peak 18, ends with f1 f3 f4 f5 f6 f7 f9 f10 f11 f12 f13 f14 f15 f16 f17 f18
f9: mean 15.4, peak 18, ends with f1 f3 f4 f5 f6 f7 f8 f10 f11 f12 f13 f14 f15 f16 f17 f18
f10: mean 15.9, peak 18, ends with f1 f3 f4 f5 f6 f7 f8 f9 f11 f12 f13 f14 f15 f16 f17 f18
f11: mean 15.5, peak 18, ends with f1 f3 f4 f5 f6 f7 f8 f9 f10 f12 f13 f14 f15 f16 f17 f18
f12: mean 15.4, peak 18, ends with f1 f3 f4 f5 f6 f7 f8 f9 f10 f11 f13 f14 f15 f16 f17 f18
f13: mean 15.4, peak 18, ends with f1 f3 f4 f5 f6 f7 f8 f9 f10 f11 f12 f14 f15 f16 f17 f18
f14: mean 15.7, peak 18, ends with f1 f3 f4 f5 f6 f7 f8 f9 f10 f11 f12 f13 f15 f16 f17 f18
f15: mean 15.4, peak 18, ends with f1 f3 f4 f5 f6 f7 f8 f9 f10 f11 f12 f13 f14 f16 f17 f18
f16: mean 15.3, peak 18, ends with f1 f3 f4 f5 f6 f7 f8 f9 f10 f11 f12 f13 f14 f15 f17 f18
f17: mean 14.7, peak 17, ends with f1 f3 f4 f5 f6 f7 f8 f9 f10 f11 f12 f13 f14 f15 f16 f18
f18: mean 14.4, peak 16, ends with f1 f3 f4 f5 f6 f7 f8 f9 f10 f11 f12 f13 f14 f15 f16 f17
f19: mean 14.0, peak 16, ends with f1 f3 f4 f5 f6 f7 f8 f9 f10 f11 f12 f13 f14 f15 f16 f17
