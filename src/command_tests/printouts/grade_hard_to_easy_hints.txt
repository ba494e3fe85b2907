Puzzle 0: easy (made as hard), double-four set, 6x5 rectangle

1  1  0  4  3  2
2  3  2  4  4  4
4  3  2  0  0  3
1  0  0  1  1  1
4  3  2  2  3  0

Drawn in
The 3-3 at B2 and B3.
The 2-3 at E1 and F1.
The 1-1 at A1 and B1.

Hints
1. Find the 2-4. A2 has one partner left.
2. Find the 1-2. It fits in only one place.
3. Find the 0-2. C5 has one partner left.
4. Find the 0-4. C1 has one partner left.
5. Find the 2-2. C2 has one partner left.
6. Find the 4-4. D2 has one partner left.
7. Find the 3-4. F2 has one partner left.
8. Find the 0-0. D3 has one partner left.
9. Find the 1-3. E4 has one partner left.
10. Find the 0-1. F4 has one partner left.
11. Find the 1-4. A4 has one partner left.
12. Find the 0-3. B4 has one partner left.

+---+---+---+---+---+---+
| 1   1 | 0   4 | 3   2 |
+---+---+---+---+---+---+
| 2 | 3 | 2 | 4   4 | 4 |
+   +   +   +---+---+   +
| 4 | 3 | 2 | 0   0 | 3 |
+---+---+---+---+---+---+
| 1 | 0 | 0 | 1 | 1 | 1 |
+   +   +   +   +   +   +
| 4 | 3 | 2 | 2 | 3 | 0 |
+---+---+---+---+---+---+

1. The 3-3 fits in only one place: rows 2 and 3, column 2.
2. Rule out the 0-2 at rows 1 and 2, column 3. It would strand the square at row 3, column 3.
3. Rule out the 0-1 at row 4, columns 1 and 2. It would leave no place for the 1-4.
4. Rule out the 3-4 at rows 1 and 2, column 5. It would force the 4-4 at rows 1 and 2, column 4, which would leave no place for the 0-4.
5. Rule out the 0-4 at rows 2 and 3, column 4. It would force the 0-0 at row 4, columns 2 and 3, which would leave no place for the 0-2.
6. Rule out the 3-4 at row 1, columns 4 and 5. It would force the 0-4 at rows 2 and 3, column 5, which would leave no place for the 4-4.
7. The square at row 1, column 5 has one partner left: draw the 2-3 at row 1, columns 5 and 6.
8. Rule out the 0-1 at rows 3 and 4, column 4. It would force the 0-0 at row 4, columns 2 and 3, which would leave no place for the 0-2.
9. Rule out the 0-1 at row 4, columns 3 and 4. It would force the 0-2 at row 3, columns 3 and 4, which would leave no place for the 0-0.
10. Rule out the 1-2 at rows 1 and 2, column 1. It would force the 0-1 at row 1, columns 2 and 3, which would force the 4-4 at rows 1 and 2, column 4, which would leave no place for the 2-4.
11. The square at row 1, column 1 has one partner left: draw the 1-1 at row 1, columns 1 and 2.
12. The square at row 1, column 3 has one partner left: draw the 0-4 at row 1, columns 3 and 4.
13. The square at row 2, column 1 has one partner left: draw the 2-4 at rows 2 and 3, column 1.
14. The square at row 2, column 3 has one partner left: draw the 2-2 at rows 2 and 3, column 3.
15. The square at row 2, column 4 has one partner left: draw the 4-4 at row 2, columns 4 and 5.
16. The square at row 2, column 6 has one partner left: draw the 3-4 at rows 2 and 3, column 6.
17. The square at row 3, column 4 has one partner left: draw the 0-0 at row 3, columns 4 and 5.
18. The square at row 4, column 1 has one partner left: draw the 1-4 at rows 4 and 5, column 1.
19. The square at row 4, column 2 has one partner left: draw the 0-3 at rows 4 and 5, column 2.
20. The square at row 4, column 3 has one partner left: draw the 0-2 at rows 4 and 5, column 3.
21. The square at row 4, column 4 has one partner left: draw the 1-2 at rows 4 and 5, column 4.
22. The square at row 4, column 5 has one partner left: draw the 1-3 at rows 4 and 5, column 5.
23. The square at row 4, column 6 has one partner left: draw the 0-1 at rows 4 and 5, column 6.
