Puzzle 219: hard, double-four set, 6x5 rectangle

0  1  4  3  1  3
0  2  4  0  0  3
1  2  2  2  0  2
3  3  1  4  1  2
4  4  1  0  4  3

Hints
1. Find the 1-1. It fits in only one place.
2. Find the 4-4.
   Rule out the 3-4 at A4 and A5. It would strand B5.
   Then A5 has one partner left.
3. Find the 0-0.
   Rule out the 0-1 at A2 and A3. It would strand A1.
   Rule out the 0-4 at C2 and D2. It would strand D5.
   Rule out the 0-2 at A2 and B2. It would force the 2-4 at C2 and C3, which would strand D3.
   Then A2 has one partner left.
4. Find the 1-4.
   Rule out the 2-2 at B3 and C3. It would force the 1-3 at A3 and A4, which would strand B4.
   Rule out the 1-2 at B1 and B2. It would force the 3-4 at C1 and D1, which would force the 2-3 at F4 and F5, which would strand B3.
   Then B1 has one partner left.
5. Find the 0-3.
   Rule out the 1-3 at D1 and E1. It would force the 0-3 at E2 and F2, which would strand F1.
   Then D1 has one partner left.
6. Find the 2-4.
   Rule out the 2-2 at B2 and B3. It would force the 1-3 at A3 and A4, which would strand B4.
   Then B2 has one partner left.
7. Find the 0-1. E2 has one partner left.
8. Find the 3-3. F1 has one partner left.
9. Find the 2-2.
   Rule out the 2-2 at B3 and C3. It would strand B4.
   Then C3 has one partner left.
10. Find the 0-2. E3 has one partner left.
11. Find the 1-3. A4 has one partner left.
12. Find the 2-3. B3 has one partner left.
13. Find the 0-4. D4 has one partner left.
14. Find the 1-2. E4 has one partner left.
15. Find the 3-4. E5 has one partner left.
