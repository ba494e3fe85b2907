Puzzle 5: medium (made as hard), double-six set, 8x7 rectangle

6  0  1  6  3  6  6  0
2  2  5  5  3  2  5  1
3  4  1  6  6  2  5  2
3  5  5  3  4  1  3  0
6  3  4  4  5  1  6  0
4  1  3  0  2  1  5  2
0  0  4  4  4  1  0  2

Drawn in
The 0-5 at G6 and G7.
The 2-2 at H6 and H7.
The 2-6 at A1 and A2.
