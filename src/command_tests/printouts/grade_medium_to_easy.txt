Puzzle 18: easy (made as medium), double-six set, 8x7 rectangle

4  1  5  5  3  3  4  5
1  6  2  0  6  1  6  2
2  0  6  0  6  2  1  0
3  0  4  6  6  6  1  3
5  4  4  5  1  2  3  3
0  2  2  5  1  2  0  4
3  4  4  3  1  0  5  5

Drawn in
The 3-6 at E1 and E2.
The 5-6 at D4 and D5.
The 2-2 at F5 and F6.

Saved sheet.svg, for 8.5 x 11 inch paper.
