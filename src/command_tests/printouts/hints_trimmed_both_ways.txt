Puzzle 904: hard, double-five set, 7x6 rectangle

3  0  1  2  4  0  4
5  0  1  0  4  0  2
4  5  1  2  5  3  1
3  2  3  2  5  2  4
0  1  5  4  0  3  5
3  3  1  2  5  4  1

Hints
1. Find the 2-2. It fits in only one place.
2. Find the 3-3. It fits in only one place.
3. Find the 4-4. It fits in only one place.
4. Find the 5-5. It fits in only one place.
5. Find the 0-2.
   Rule out the 0-1 at C2 and D2. It would leave no place for the 1-1.
   Then D2 has one partner left.
6. Find the 3-5.
   Rule out the 1-5 at B3 and C3. It would force the 2-5 at D6 and E6, which would strand C6.
   Rule out the 2-3 at A4 and B4. It would force the 3-4 at F5 and F6, which would force the 2-4 at F4 and G4, which would leave no place for the 1-4.
   Rule out the 2-3 at B4 and C4. It would force the 2-5 at D6 and E6, which would force the 1-2 at G2 and G3, which would leave no place for the 1-3.
   Rule out the 2-4 at F4 and G4. It would leave no place for the 2-3.
   Rule out the 3-5 at F5 and G5. It would force the 1-4 at G3 and G4, which would strand G6.
   Rule out the 0-3 at A1 and B1. It would force the 3-5 at C4 and C5, which would force the 1-1 at C2 and C3, which would strand C1.
   Then A1 has one partner left.
7. Find the 1-3.
   Rule out the 2-3 at B4 and C4. It would force the 2-5 at D6 and E6, which would force the 1-2 at G2 and G3, which would leave no place for the 1-3.
   Then C4 has one partner left.
8. Find the 1-1. It fits in only one place.
9. Find the 0-0. B1 has one partner left.
10. Find the 0-4. F1 has one partner left.
11. Find the 0-3. F2 has one partner left.
12. Find the 1-2. G2 has one partner left.
13. Find the 3-4.
   Rule out the 2-3 at A4 and B4. It would force the 3-4 at F5 and F6, which would leave no place for the 1-4.
   Then A4 has one partner left.
14. Find the 2-5. B3 has one partner left.
15. Find the 2-3. It fits in only one place.
16. Find the 4-5. G4 has one partner left.
17. Find the 0-1. A5 has one partner left.
18. Find the 1-5. C5 has one partner left.
19. Find the 2-4. D5 has one partner left.
20. Find the 0-5. E5 has one partner left.
21. Find the 1-4. F6 has one partner left.
