Puzzle 1: medium, double-three set, 5x4 rectangle

0  0  3  1  3
1  1  3  1  0
3  2  0  3  2
1  2  0  2  2

Hints
1. Find the 3-3. It fits in only one place.
2. Find the 0-0.
   Rule out the 0-1 at A1 and A2. It would strand B1.
   Then A1 has one partner left.
3. Find the 0-1. It fits in only one place.
4. Find the 1-3. D1 has one partner left.
5. Find the 1-1. A2 has one partner left.
6. Find the 2-3. A3 has one partner left.
7. Find the 0-3. C3 has one partner left.
8. Find the 2-2. E3 has one partner left.
9. Find the 1-2. A4 has one partner left.
10. Find the 0-2. C4 has one partner left.
