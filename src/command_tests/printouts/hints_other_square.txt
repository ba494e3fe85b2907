Puzzle 133: medium, double-four set, 6x5 rectangle

0  0  1  1  3  2
4  4  3  1  3  4
1  2  2  0  3  1
0  3  3  4  4  2
0  1  0  2  2  4

Drawn in
The 2-3 at E1 and F1.

Hints
1. Find the 0-0.
   Rule out the 0-1 at A3 and A4. It would strand A5.
   Rule out the 2-4 at E4 and F4. It would strand F5.
   Rule out the 2-4 at E4 and E5. It would strand F5.
   Rule out the 3-4 at C4 and D4. It would strand E4.
   Rule out the 0-3 at A4 and B4. It would strand C4.
   Then A4 has one partner left.
2. Find the 0-4. A1 has one partner left.
3. Find the 0-1. B1 has one partner left.
4. Find the 1-1. D1 has one partner left.
5. Find the 3-4. C2 has one partner left.
6. Find the 3-3. E2 has one partner left.
7. Find the 1-4. F2 has one partner left.
8. Find the 1-2. A3 has one partner left.
9. Find the 0-2. C3 has one partner left.
10. Find the 1-3. B4 has one partner left.
11. Find the 0-3. C4 has one partner left.
12. Find the 4-4. It fits in only one place.
13. Find the 2-4. F4 has one partner left.
14. Find the 2-2. D5 has one partner left.
