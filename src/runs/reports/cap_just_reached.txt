17 players, 20 ticks

Encounters      total   on time      late    missed mean late
by walk             0         0         0         0         -
by teleport         0         0         0         0         -
by join           136         0       136         0       4.0

Late introductions: 136

Missed encounters: 0

Lost touch: 0

Connections per player: mean 13.2, peak 16 (f1)
Messages: 4695 sent, 0 lost
Searches: 17

f1: mean 14.2, peak 16, ends with f2 f3 f4 f5 f6 f7 f8 f9 f10 f11 f12 f13 f14 f15 f16 f17
f2: mean 13.8, peak 16, ends with f1 f3 f4 f5 f6 f7 f8 f9 f10 f11 f12 f13 f14 f15 f16 f17
f3: mean 13.2, peak 16, ends with f1 f2 f4 f5 f6 f7 f8 f9 f10 f11 f12 f13 f14 f15 f16 f17
f4: mean 13.8, peak 16, ends with f1 f2 f3 f5 f6 f7 f8 f9 f10 f11 f12 f13 f14 f15 f16 f17
f5: mean 13.1, peak 16, ends with f1 f2 f3 f4 f6 f7 f8 f9 f10 f11 f12 f13 f14 f15 f16 f17
f6: mean 13.5, peak 16, ends with f1 f2 f3 f4 f5 f7 f8 f9 f10 f11 f12 f13 f14 f15 f16 f17
f7: mean 13.4, peak 16, ends with f1 f2 f3 f4 f5 f6 f8 f9 f10 f11 f12 f13 f14 f15 f16 f17
f8: mean 13.1, peak 16, ends with f1 f2 f3 f4 f5 f6 f7 f9 f10 f11 f12 f13 f14 f15 f16 f17
f9: mean 12.8, peak 16, ends with f1 f2 f3 f4 f5 f6 f7 f8 f10 f11 f12 f13 f14 f15 f16 f17
f10: mean 13.7, peak 16, ends with f1 f2 f3 f4 f5 f6 f7 f8 f9 f11 f12 f13 f14 f15 f16 f17
f11: mean 12.8, peak 16, ends with f1 f2 f3 f4 f5 f6 f7 f8 f9 f10 f12 f13 f14 f15 f16 f17
f12: mean 12.8, peak 16, ends with f1 f2 f3 f4 f5 f6 f7 f8 f9 f10 f11 f13 f14 f15 f16 f17
f13: mean 12.8, peak 16, ends with f1 f2 f3 f4 f5 f6 f7 f8 f9 f10 f11 f12 f14 f15 f16 f17
f14: mean 13.4, peak 16, ends with f1 f2 f3 f4 f5 f6 f7 f8 f9 f10 f11 f12 f13 f15 f16 f17
f15: mean 12.9, peak 16, ends with f1 f2 f3 f4 f5 f6 f7 f8 f9 f10 f11 f12 f13 f14 f16 f17
f16: mean 12.6, peak 16, ends with f1 f2 f3 f4 f5 f6 f7 f8 f9 f10 f11 f12 f13 f14 f15 f17
f17: mean 12.8, peak 16, ends with f1 f2 f3 f4 f5 f6 f7 f8 f9 f10 f11 f12 f13 f14 f15 f16
