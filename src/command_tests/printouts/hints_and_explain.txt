Puzzle 24: medium, double-three set, 5x4 rectangle

1  2  2  3  1
2  3  0  1  1
2  3  0  0  2
0  0  3  3  1

Hints
1. Find the 1-1.
   Rule out the 1-1 at D2 and E2. It would leave no place for the 0-1.
   Then the 1-1 fits in only one place.
2. Find the 2-3.
   Rule out the 1-3 at D1 and D2. It would leave no place for the 0-1.
   Then D1 has one partner left.
3. Find the 1-2. B1 has one partner left.
4. Find the 2-2. A2 has one partner left.
5. Find the 0-2. E3 has one partner left.
6. Find the 0-1. D2 has one partner left.
7. Find the 3-3. B2 has one partner left.
8. Find the 0-3. C3 has one partner left.
9. Find the 0-0. A4 has one partner left.
10. Find the 1-3. D4 has one partner left.

+---+---+---+---+---+
| 1   2 | 2   3 | 1 |
+---+---+---+---+   +
| 2 | 3 | 0   1 | 1 |
+   +   +---+---+---+
| 2 | 3 | 0 | 0   2 |
+---+---+   +---+---+
| 0   0 | 3 | 3   1 |
+---+---+---+---+---+

1. Rule out the 1-3 at rows 1 and 2, column 4. It would leave no place for the 0-1.
2. Rule out the 1-1 at row 2, columns 4 and 5. It would leave no place for the 0-1.
3. The 1-1 fits in only one place: rows 1 and 2, column 5.
4. The square at row 1, column 4 has one partner left: draw the 2-3 at row 1, columns 3 and 4.
5. The square at row 1, column 2 has one partner left: draw the 1-2 at row 1, columns 1 and 2.
6. The square at row 2, column 1 has one partner left: draw the 2-2 at rows 2 and 3, column 1.
7. The square at row 3, column 5 has one partner left: draw the 0-2 at row 3, columns 4 and 5.
8. The square at row 2, column 4 has one partner left: draw the 0-1 at row 2, columns 3 and 4.
9. The square at row 2, column 2 has one partner left: draw the 3-3 at rows 2 and 3, column 2.
10. The square at row 3, column 3 has one partner left: draw the 0-3 at rows 3 and 4, column 3.
11. The square at row 4, column 1 has one partner left: draw the 0-0 at row 4, columns 1 and 2.
12. The square at row 4, column 4 has one partner left: draw the 1-3 at row 4, columns 4 and 5.

Saved sheet.svg, for 8.5 x 11 inch paper.
