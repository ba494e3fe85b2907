Puzzle 5: easy, double-nine set, 13x10 frame (5x4 hole)

4  0  5  0  3  3  7  9  4  5  6  2  5
5  1  3  6  8  4  1  1  8  8  8  2  6
0  5  4  5  9  9  3  6  9  6  0  6  4
0  5  3  2                 8  3  2  4
2  4  8  5                 3  5  9  7
8  6  1  9                 4  3  1  1
3  6  1  9                 7  7  7  9
0  7  7  8  6  6  4  9  7  0  8  1  2
9  2  3  1  0  8  5  4  8  2  7  0  6
0  1  2  2  1  3  9  7  5  7  2  0  4

Drawn in
The 3-3 at E1 and F1.
The 1-4 at F2 and G2.
The 7-9 at G1 and H1.

Hints
1. Find the 4-4. It fits in only one place.
2. Find the 1-7. N5 has one partner left.
3. Find the 7-7. M7 has one partner left.
4. Find the 2-9. N7 has one partner left.
5. Find the 1-1. It fits in only one place.
6. Find the 2-4. It fits in only one place.
7. Find the 5-5. It fits in only one place.
8. Find the 0-0. A4 has one partner left.
9. Find the 1-5. It fits in only one place.
10. Find the 0-4. A1 has one partner left.
11. Find the 0-2. M10 has one partner left.
12. Find the 4-6. N10 has one partner left.
13. Find the 0-5. It fits in only one place.
14. Find the 1-6. It fits in only one place.
15. Find the 3-9. G3 has one partner left.
16. Find the 5-9. G10 has one partner left.
17. Find the 8-9. E3 has one partner left.
18. Find the 6-9. J3 has one partner left.
19. Find the 1-9. M5 has one partner left.
20. Find the 9-9. D6 has one partner left.
21. Find the 4-9. G8 has one partner left.
22. Find the 3-7. It fits in only one place.
23. Find the 1-3. It fits in only one place.
24. Find the 6-7. It fits in only one place.
25. Find the 6-8. B6 has one partner left.
26. Find the 0-3. A7 has one partner left.
27. Find the 1-8. D8 has one partner left.
28. Find the 6-6. F8 has one partner left.
29. Find the 0-1. M8 has one partner left.
30. Find the 0-9. A9 has one partner left.
31. Find the 1-2. B9 has one partner left.
32. Find the 0-8. E9 has one partner left.
33. Find the 0-6. L3 has one partner left.
34. Find the 2-3. M4 has one partner left.
35. Find the 3-8. K4 has one partner left.
36. Find the 3-4. C4 has one partner left.
37. Find the 3-6. C2 has one partner left.
38. Find the 2-5. D3 has one partner left.
39. Find the 5-6. N1 has one partner left.
40. Find the 2-6. L1 has one partner left.
41. Find the 2-8. M2 has one partner left.
42. Find the 5-8. C5 has one partner left.
43. Find the 4-5. K1 has one partner left.
44. Find the 8-8. J2 has one partner left.
45. Find the 3-5. L5 has one partner left.
46. Find the 4-7. K6 has one partner left.
47. Find the 0-7. K8 has one partner left.
48. Find the 7-8. L8 has one partner left.
49. Find the 4-8. H9 has one partner left.
50. Find the 2-7. K9 has one partner left.
51. Find the 2-2. C10 has one partner left.
52. Find the 5-7. H10 has one partner left.

Saved nine.svg, for 8.5 x 11 inch paper.
