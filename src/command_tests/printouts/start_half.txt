Puzzle 7: easy, double-six set, 8x7 rectangle

0  5  3  6  5  0  2  1
0  6  3  1  2  5  5  5
3  6  2  6  3  6  4  4
0  4  5  6  0  5  4  1
0  4  6  0  0  1  2  2
4  4  1  2  2  3  5  3
1  3  1  6  4  2  1  3

Drawn in
The 0-1 at E5 and F5.
The 1-1 at C6 and C7.
The 3-4 at B6 and B7.
The 1-4 at A6 and A7.
The 1-2 at H4 and H5.
The 1-5 at H1 and H2.
The 4-4 at G3 and H3.
The 1-3 at G7 and H7.
The 3-5 at G6 and H6.
The 2-4 at G4 and G5.
The 4-6 at D7 and E7.
The 0-4 at A5 and B5.
The 0-3 at A3 and A4.
The 4-5 at B4 and C4.

Saved sheet.svg, for 8.5 x 11 inch paper.
