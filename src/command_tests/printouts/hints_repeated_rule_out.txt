Puzzle 24: hard, double-three set, 5x4 rectangle

0  0  1  2  2
1  3  1  0  1
3  3  2  0  3
2  1  2  0  3

Hints
1. Find the 1-1. It fits in only one place.
2. Find the 0-1.
   Rule out the 3-3 at A3 and B3. It would leave no place for the 2-3.
   Rule out the 1-3 at A2 and B2. It would force the 2-3 at A3 and A4, which would strand B3.
   Rule out the 0-0 at A1 and B1. It would force the 1-3 at A2 and A3, which would force the 2-3 at B3 and C3, which would strand B2.
   Then A1 has one partner left.
3. Find the 0-3. B1 has one partner left.
4. Find the 2-3.
   Rule out the 3-3 at A3 and B3. It would leave no place for the 2-3.
   Then A3 has one partner left.
5. Find the 1-3. B3 has one partner left.
6. Find the 1-2. E2 has one partner left.
7. Find the 0-2. D1 has one partner left.
8. Find the 2-2. C3 has one partner left.
9. Find the 0-0. D3 has one partner left.
10. Find the 3-3. E3 has one partner left.
