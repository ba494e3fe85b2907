Puzzle 7: easy, double-six set, 9x9 frame (5x5 hole)

0  4  1  1  5  0  0  5  0
0  3  6  6  2  5  2  2  2
6  3                 2  2
6  4                 4  3
0  6                 2  0
4  6                 3  4
4  1                 5  4
1  4  6  5  5  5  2  1  1
1  5  3  3  1  3  3  6  0

Hints
1. Find the 0-1. It fits in only one place.
2. Find the 1-2. It fits in only one place.
3. Find the 3-6. H9 has one partner left.
4. Find the 2-6. It fits in only one place.
5. Find the 1-6. C2 has one partner left.
6. Find the 1-5. D1 has one partner left.
7. Find the 1-1. A9 has one partner left.
8. Find the 5-6. It fits in only one place.
9. Find the 5-5. E8 has one partner left.
10. Find the 1-3. F9 has one partner left.
11. Find the 3-3. D9 has one partner left.
12. Find the 3-4. B3 has one partner left.
13. Find the 0-4. B1 has one partner left.
14. Find the 0-3. B2 has one partner left.
15. Find the 6-6. A3 has one partner left.
16. Find the 2-3. J4 has one partner left.
17. Find the 0-6. A5 has one partner left.
18. Find the 0-2. J5 has one partner left.
19. Find the 0-5. J1 has one partner left.
20. Find the 0-0. F1 has one partner left.
21. Find the 2-5. F2 has one partner left.
22. Find the 2-2. J2 has one partner left.
23. Find the 2-4. H3 has one partner left.
24. Find the 4-6. B6 has one partner left.
25. Find the 3-5. H6 has one partner left.
26. Find the 4-4. J6 has one partner left.
27. Find the 1-4. A7 has one partner left.
28. Find the 4-5. B8 has one partner left.

Saved frame.svg, for 8.5 x 11 inch paper.
