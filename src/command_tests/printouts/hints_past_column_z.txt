Puzzle 3: easy, double-six set, 28x2 rectangle

0  1  4  3  6  3  0  1  4  6  0  1  0  0  4  1  5  1  4  1  2  2  3  3  5  6  6  5
2  6  2  5  2  2  2  1  4  5  1  6  0  6  6  3  4  5  3  3  3  5  0  0  2  4  4  5

Hints
1. Find the 1-1. It fits in only one place.
2. Find the 1-2. It fits in only one place.
3. Find the 1-3. It fits in only one place.
4. Find the 0-4. It fits in only one place.
5. Find the 6-6. Q2 has one partner left.
6. Find the 0-5. It fits in only one place.
7. Find the 2-3. X1 has one partner left.
8. Find the 3-3. W2 has one partner left.
9. Find the 0-0. It fits in only one place.
10. Find the 5-5. It fits in only one place.
11. Find the 4-6. AC1 has one partner left.
12. Find the 4-4. J1 has one partner left.
13. Find the 5-6. AB1 has one partner left.
14. Find the 0-6. K1 has one partner left.
15. Find the 1-6. M1 has one partner left.
16. Find the 0-3. Z1 has one partner left.
17. Find the 3-6. F1 has one partner left.
18. Find the 0-2. G1 has one partner left.
19. Find the 0-1. A1 has one partner left.
20. Find the 2-6. A2 has one partner left.
21. Find the 2-2. F2 has one partner left.
22. Find the 1-5. K2 has one partner left.
23. Find the 4-5. S1 has one partner left.
24. Find the 1-4. T1 has one partner left.
25. Find the 3-5. T2 has one partner left.
26. Find the 3-4. D1 has one partner left.
27. Find the 2-5. C2 has one partner left.
28. Find the 2-4. AA2 has one partner left.
