Puzzle 5: easy (made as hard), double-six set, 8x7 rectangle

6  0  1  6  3  6  6  0
2  2  5  5  3  2  5  1
3  4  1  6  6  2  5  2
3  5  5  3  4  1  3  0
6  3  4  4  5  1  6  0
4  1  3  0  2  1  5  2
0  0  4  4  4  1  0  2

Drawn in
The 0-5 at G6 and G7.
The 2-2 at H6 and H7.
The 2-6 at A1 and A2.
The 3-3 at A3 and A4.
The 2-3 at E2 and F2.
The 4-6 at A5 and A6.
The 6-6 at D3 and E3.
The 3-6 at E1 and F1.
The 0-0 at A7 and B7.
The 0-6 at G5 and H5.
The 5-6 at G1 and G2.
The 1-6 at C1 and D1.
The 0-2 at B1 and B2.
The 0-1 at H1 and H2.

+---+---+---+---+---+---+---+---+
| 6 | 0 | 1   6 | 3   6 | 6 | 0 |
+   +   +---+---+---+---+   +   +
| 2 | 2 | 5   5 | 3   2 | 5 | 1 |
+---+---+---+---+---+---+---+---+
| 3 | 4   1 | 6   6 | 2 | 5   2 |
+   +---+---+---+---+   +---+---+
| 3 | 5 | 5 | 3   4 | 1 | 3   0 |
+---+   +   +---+---+---+---+---+
| 6 | 3 | 4 | 4 | 5   1 | 6   0 |
+   +---+---+   +---+---+---+---+
| 4 | 1   3 | 0 | 2 | 1 | 5 | 2 |
+---+---+---+---+   +   +   +   +
| 0   0 | 4   4 | 4 | 1 | 0 | 2 |
+---+---+---+---+---+---+---+---+

1. The 0-5 fits in only one place: rows 6 and 7, column 7.
2. The square at row 7, column 8 has one partner left: draw the 2-2 at rows 6 and 7, column 8.
3. Rule out the 3-6 at rows 2 and 3, column 5. It would strand the square at row 1, column 5.
4. Rule out the 0-4 at row 7, columns 2 and 3. It would strand the square at row 7, column 1.
5. Rule out the 3-5 at row 2, columns 4 and 5. It would force the 3-3 at rows 3 and 4, column 1, which would leave no place for the 2-3.
6. Rule out the 3-4 at row 3, columns 1 and 2. It would force the 2-3 at row 2, columns 5 and 6, which would leave no place for the 3-3.
7. Rule out the 0-6 at row 1, columns 1 and 2. It would force the 0-1 at rows 1 and 2, column 8, which would force the 0-0 at row 7, columns 1 and 2, which would strand the square at row 5, column 8.
8. The square at row 1, column 1 has one partner left: draw the 2-6 at rows 1 and 2, column 1.
9. The square at row 3, column 1 has one partner left: draw the 3-3 at rows 3 and 4, column 1.
10. The square at row 2, column 5 has one partner left: draw the 2-3 at row 2, columns 5 and 6.
11. Rule out the 3-6 at row 5, columns 1 and 2. It would strand the square at row 1, column 5.
12. The square at row 5, column 1 has one partner left: draw the 4-6 at rows 5 and 6, column 1.
13. The square at row 3, column 5 has one partner left: draw the 6-6 at row 3, columns 4 and 5.
14. The square at row 1, column 6 has one partner left: draw the 3-6 at row 1, columns 5 and 6.
15. The square at row 7, column 1 has one partner left: draw the 0-0 at row 7, columns 1 and 2.
16. The square at row 5, column 8 has one partner left: draw the 0-6 at row 5, columns 7 and 8.
17. The square at row 1, column 7 has one partner left: draw the 5-6 at rows 1 and 2, column 7.
18. The square at row 1, column 4 has one partner left: draw the 1-6 at row 1, columns 3 and 4.
19. The square at row 1, column 2 has one partner left: draw the 0-2 at rows 1 and 2, column 2.
20. The square at row 1, column 8 has one partner left: draw the 0-1 at rows 1 and 2, column 8.
21. The square at row 2, column 4 has one partner left: draw the 5-5 at row 2, columns 3 and 4.
22. The square at row 3, column 8 has one partner left: draw the 2-5 at row 3, columns 7 and 8.
23. The square at row 3, column 6 has one partner left: draw the 1-2 at rows 3 and 4, column 6.
24. The square at row 4, column 7 has one partner left: draw the 0-3 at row 4, columns 7 and 8.
25. The square at row 6, column 5 has one partner left: draw the 2-4 at rows 6 and 7, column 5.
26. The square at row 7, column 6 has one partner left: draw the 1-1 at rows 6 and 7, column 6.
27. The square at row 5, column 6 has one partner left: draw the 1-5 at row 5, columns 5 and 6.
28. The square at row 3, column 3 has one partner left: draw the 1-4 at row 3, columns 2 and 3.
29. The square at row 4, column 2 has one partner left: draw the 3-5 at rows 4 and 5, column 2.
30. The square at row 4, column 3 has one partner left: draw the 4-5 at rows 4 and 5, column 3.
31. The square at row 4, column 5 has one partner left: draw the 3-4 at row 4, columns 4 and 5.
32. The square at row 5, column 4 has one partner left: draw the 0-4 at rows 5 and 6, column 4.
33. The square at row 6, column 2 has one partner left: draw the 1-3 at row 6, columns 2 and 3.
34. The square at row 7, column 3 has one partner left: draw the 4-4 at row 7, columns 3 and 4.
