Puzzle 1: easy, double-three set, 5x4 rectangle

1  2  0  1  1
3  2  0  2  0
3  3  0  1  3
3  1  2  0  2

Drawn in
The 1-1 at D1 and E1.
The 2-2 at B1 and B2.
