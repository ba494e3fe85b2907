Puzzle 2: medium, double-three set, 5x4 rectangle

0  2  0  3  1
0  2  1  1  2
3  3  3  0  1
0  1  2  2  3

Drawn in
The 0-0 at A1 and A2.
The 1-1 at C2 and D2.

Hints
1. Find the 2-2.
   Rule out the 2-3 at B2 and B3. It would leave no place for the 3-3.
   Then B2 has one partner left.
2. Find the 0-3. C1 has one partner left.
3. Find the 1-2. E1 has one partner left.
4. Find the 3-3. A3 has one partner left.
5. Find the 2-3. C3 has one partner left.
6. Find the 0-1. A4 has one partner left.
7. Find the 0-2. D3 has one partner left.
8. Find the 1-3. E3 has one partner left.

+---+---+---+---+---+
| 0 | 2 | 0   3 | 1 |
+   +   +---+---+   +
| 0 | 2 | 1   1 | 2 |
+---+---+---+---+---+
| 3   3 | 3 | 0 | 1 |
+---+---+   +   +   +
| 0   1 | 2 | 2 | 3 |
+---+---+---+---+---+

1. The 0-0 fits in only one place: rows 1 and 2, column 1.
2. The 1-1 fits in only one place: row 2, columns 3 and 4.
3. Rule out the 2-3 at rows 2 and 3, column 2. It would leave no place for the 3-3.
4. The square at row 2, column 2 has one partner left: draw the 2-2 at rows 1 and 2, column 2.
5. The square at row 1, column 3 has one partner left: draw the 0-3 at row 1, columns 3 and 4.
6. The square at row 1, column 5 has one partner left: draw the 1-2 at rows 1 and 2, column 5.
7. The square at row 3, column 1 has one partner left: draw the 3-3 at row 3, columns 1 and 2.
8. The square at row 3, column 3 has one partner left: draw the 2-3 at rows 3 and 4, column 3.
9. The square at row 4, column 1 has one partner left: draw the 0-1 at row 4, columns 1 and 2.
10. The square at row 3, column 4 has one partner left: draw the 0-2 at rows 3 and 4, column 4.
11. The square at row 3, column 5 has one partner left: draw the 1-3 at rows 3 and 4, column 5.
