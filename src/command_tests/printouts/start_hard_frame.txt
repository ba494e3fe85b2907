Puzzle 1: hard, double-six set, 9x9 frame (5x5 hole)

3  1  1  4  6  6  5  0  0
5  6  0  4  0  3  6  3  6
2  0                 4  6
2  2                 1  1
4  1                 5  6
0  2                 3  3
4  1                 0  5
4  1  5  2  0  4  5  2  4
5  5  3  3  1  6  2  2  3

Drawn in
The 0-0 at H1 and J1.
The 0-5 at H7 and J7.
The 0-3 at E2 and F2.

Saved frame.svg, for 210 x 297 mm paper.
