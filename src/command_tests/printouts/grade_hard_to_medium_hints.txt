Puzzle 5: medium (made as hard), double-six set, 8x7 rectangle

6  0  1  6  3  6  6  0
2  2  5  5  3  2  5  1
3  4  1  6  6  2  5  2
3  5  5  3  4  1  3  0
6  3  4  4  5  1  6  0
4  1  3  0  2  1  5  2
0  0  4  4  4  1  0  2

Drawn in
The 0-5 at G6 and G7.
The 2-2 at H6 and H7.
The 2-6 at A1 and A2.

Hints
1. Find the 2-3. It fits in only one place.
2. Find the 3-3. It fits in only one place.
3. Find the 4-6.
   Rule out the 3-6 at A5 and B5. It would strand E1.
   Then A5 has one partner left.
4. Find the 6-6. E3 has one partner left.
5. Find the 3-6. F1 has one partner left.
6. Find the 0-0. A7 has one partner left.
7. Find the 0-6. H5 has one partner left.
8. Find the 5-6. G1 has one partner left.
9. Find the 1-6. D1 has one partner left.
10. Find the 0-2. B1 has one partner left.
11. Find the 0-1. H1 has one partner left.
12. Find the 5-5. D2 has one partner left.
13. Find the 2-5. H3 has one partner left.
14. Find the 1-2. F3 has one partner left.
15. Find the 0-3. G4 has one partner left.
16. Find the 2-4. E6 has one partner left.
17. Find the 1-1. F7 has one partner left.
18. Find the 1-5. F5 has one partner left.
19. Find the 1-4. C3 has one partner left.
20. Find the 3-5. B4 has one partner left.
21. Find the 4-5. C4 has one partner left.
22. Find the 3-4. E4 has one partner left.
23. Find the 0-4. D5 has one partner left.
24. Find the 1-3. B6 has one partner left.
25. Find the 4-4. C7 has one partner left.
