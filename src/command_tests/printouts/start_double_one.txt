Puzzle 2: easy, double-one set, 3x2 rectangle

1  1  0
0  0  1

Drawn in
The 0-0 at A2 and B2.

Hints
1. Find the 1-1. A1 has one partner left.
2. Find the 0-1. C1 has one partner left.
