Puzzle 92: medium, double-six set, 8x7 rectangle

2  5  0  1  4  5  3  3
4  3  3  4  6  3  5  6
0  0  3  2  5  0  5  1
0  6  6  6  2  2  4  1
4  2  0  5  3  1  4  1
5  2  0  0  2  6  1  5
6  1  6  3  2  4  1  4

Hints
1. Find the 0-1. It fits in only one place.
2. Find the 1-3. It fits in only one place.
3. Find the 1-2. It fits in only one place.
4. Find the 5-6. A7 has one partner left.
5. Find the 4-4. It fits in only one place.
6. Find the 5-5. It fits in only one place.
7. Find the 2-4.
   Rule out the 0-5 at E3 and F3. It would strand D5.
   Rule out the 2-5 at A1 and B1. It would strand E3.
   Then A1 has one partner left.
8. Find the 3-5. B1 has one partner left.
9. Find the 4-5. F1 has one partner left.
10. Find the 3-3. G1 has one partner left.
11. Find the 3-4. C2 has one partner left.
12. Find the 3-6. E2 has one partner left.
13. Find the 1-6. H2 has one partner left.
14. Find the 0-0.
   Rule out the 0-0 at A3 and A4. It would leave no place for the 0-4.
   Then A3 has one partner left.
15. Find the 2-3. C3 has one partner left.
16. Find the 2-5. It fits in only one place.
17. Find the 0-2. F3 has one partner left.
18. Find the 6-6. D4 has one partner left.
19. Find the 1-1. H4 has one partner left.
20. Find the 0-4. A5 has one partner left.
21. Find the 2-6. B4 has one partner left.
22. Find the 0-5. C5 has one partner left.
23. Find the 0-6. C6 has one partner left.
24. Find the 0-3. D6 has one partner left.
25. Find the 2-2. E6 has one partner left.
26. Find the 4-6. F6 has one partner left.
27. Find the 1-5. G6 has one partner left.
28. Find the 1-4. G7 has one partner left.

Saved hints.svg, for 210 x 297 mm paper.
