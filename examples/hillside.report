hydro: 230 V, 6 poles, 9 houses
Evening load: 2,000 W on A, 3,500 W on B, 1,600 W on C
Limits: at least 216.2 V at a house, a fault of 3 times the fuse,
  each phase's load within 20% of the average, phases within 11.5 V at a pole

1. Fuse too large to notice a far fault: 63 A on hydro -> plaza
   A fault at ridge2 draws 50.3 A, and this fuse needs 189 A. It would miss a fault at 2 poles.
   Most resistance: school -> ridge1 (420 m of cu6), with 2.588 ohms of 4.564 ohms.
   A fuse of at most 16.7 A on school -> ridge1 would notice that fault.

2. Fuse too large for its wire: 63 A on hydro -> plaza
   The weakest wire that it guards is school -> ridge1 (420 m of cu6), rated 40 A.

3. 3 dim houses, losing most in school -> ridge1 (420 m of cu6)
   Rosa Condori (pole ridge2, phase A) gets 204.3 V, losing 17.5 V of 25.7 V in that span.
   Juan Huanca (pole ridge2, phase A) gets 204.3 V, losing 17.5 V of 25.7 V in that span.
   Luis Mamani (pole ridge1, phase A) gets 208.1 V, losing 17.5 V of 21.9 V in that span.

4. Uneven load at the generator
   One phase is 47.9% from the average.
   Phase B carries 3,500 W, and phase C carries 1,600 W.

4 findings.
