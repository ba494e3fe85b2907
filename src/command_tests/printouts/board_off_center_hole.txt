Puzzle 4: easy, double-five set, 8x6 frame (3x2 hole)

5  3  3  5  5  3  2  1
2  4  5  4  2  0  4  3
4  3           3  2  0
4  1           0  2  0
0  1  1  3  2  1  5  1
0  5  2  5  0  4  4  1

+---+---+---+---+---+---+---+---+
| 5 | 3   3 | 5   5 | 3   2 | 1 |
+   +---+---+---+---+---+---+   +
| 2 | 4   5 | 4   2 | 0   4 | 3 |
+---+---+---+---+---+---+---+---+
| 4   3 |           | 3 | 2 | 0 |
+---+---+           +   +   +   +
| 4   1 |           | 0 | 2 | 0 |
+---+---+---+---+---+---+---+---+
| 0   1 | 1 | 3 | 2 | 1   5 | 1 |
+---+---+   +   +   +---+---+   +
| 0   5 | 2 | 5 | 0 | 4   4 | 1 |
+---+---+---+---+---+---+---+---+

1. The 2-2 fits in only one place: rows 3 and 4, column 7.
2. The 3-3 fits in only one place: row 1, columns 2 and 3.
3. The square at row 1, column 1 has one partner left: draw the 2-5 at rows 1 and 2, column 1.
4. The square at row 6, column 3 has one partner left: draw the 1-2 at rows 5 and 6, column 3.
5. The square at row 1, column 8 has one partner left: draw the 1-3 at rows 1 and 2, column 8.
6. The square at row 3, column 8 has one partner left: draw the 0-0 at rows 3 and 4, column 8.
7. The square at row 6, column 1 has one partner left: draw the 0-5 at row 6, columns 1 and 2.
8. The square at row 6, column 4 has one partner left: draw the 3-5 at rows 5 and 6, column 4.
9. The square at row 1, column 5 has one partner left: draw the 5-5 at row 1, columns 4 and 5.
10. The square at row 5, column 5 has one partner left: draw the 0-2 at rows 5 and 6, column 5.
11. The square at row 2, column 5 has one partner left: draw the 2-4 at row 2, columns 4 and 5.
12. The square at row 1, column 7 has one partner left: draw the 2-3 at row 1, columns 6 and 7.
13. The square at row 2, column 3 has one partner left: draw the 4-5 at row 2, columns 2 and 3.
14. The square at row 2, column 7 has one partner left: draw the 0-4 at row 2, columns 6 and 7.
15. The square at row 3, column 2 has one partner left: draw the 3-4 at row 3, columns 1 and 2.
16. The square at row 3, column 6 has one partner left: draw the 0-3 at rows 3 and 4, column 6.
17. The square at row 4, column 1 has one partner left: draw the 1-4 at row 4, columns 1 and 2.
18. The square at row 5, column 1 has one partner left: draw the 0-1 at row 5, columns 1 and 2.
19. The square at row 5, column 6 has one partner left: draw the 1-5 at row 5, columns 6 and 7.
20. The square at row 5, column 8 has one partner left: draw the 1-1 at rows 5 and 6, column 8.
21. The square at row 6, column 6 has one partner left: draw the 4-4 at row 6, columns 6 and 7.
