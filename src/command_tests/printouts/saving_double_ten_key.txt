Puzzle 1: easy, double-ten set, 12x11 rectangle

 2   6   8   2   4   3   0   9  10   8   1  10
 2   1   0   1   7   7   1   9   9   2   9   4
 6   2   5   9   5   9   7   5   2   6   5   0
 6   4   5   4   0  10   3   6   0   1   6   7
 8   7   9   1   0   4   5  10   5   4   3   0
 6   3  10   2   3   2   2   3   8  10   7   2
 7   9   9   4   3   0   8   5   1   5   9   4
 3   7   3   7   8   1  10  10   6   5   8   4
 1  10   8   6   9   6   8   3  10   0   4   6
 4   1   8  10   3   4   3   1   1   2   8   6
 8   0   0   5   2  10   5   0   7   9   7   7

Saved key.svg, for 297 x 420 mm paper.
