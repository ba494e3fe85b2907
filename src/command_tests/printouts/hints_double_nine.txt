Puzzle 7: easy, double-nine set, 11x10 rectangle

0  2  6  5  2  0  5  6  6  4  1
3  7  7  7  9  3  0  5  3  9  3
9  5  8  6  1  6  8  2  2  4  1
7  0  7  3  6  3  9  3  8  4  7
4  1  5  3  1  7  1  9  9  0  5
2  1  6  2  9  4  0  8  8  8  1
7  9  7  1  0  4  6  6  9  1  8
4  2  5  5  0  0  6  4  0  4  3
4  0  5  4  2  8  1  3  8  5  2
3  9  2  8  9  7  7  6  5  2  8

Hints
1. Find the 1-1. It fits in only one place.
2. Find the 1-2. It fits in only one place.
3. Find the 0-1. It fits in only one place.
4. Find the 2-2. It fits in only one place.
5. Find the 2-3. It fits in only one place.
6. Find the 2-8. L10 has one partner left.
7. Find the 3-3. It fits in only one place.
8. Find the 1-5. It fits in only one place.
9. Find the 1-8. L7 has one partner left.
10. Find the 3-5. It fits in only one place.
11. Find the 0-6. It fits in only one place.
12. Find the 7-8. F9 has one partner left.
13. Find the 0-0. It fits in only one place.
14. Find the 2-6. It fits in only one place.
15. Find the 0-3. A1 has one partner left.
16. Find the 2-7. It fits in only one place.
17. Find the 4-7. A5 has one partner left.
18. Find the 5-9. A3 has one partner left.
19. Find the 7-7. B2 has one partner left.
20. Find the 6-8. C3 has one partner left.
21. Find the 0-7. B4 has one partner left.
22. Find the 1-7. L4 has one partner left.
23. Find the 5-6. C5 has one partner left.
24. Find the 6-6. H1 has one partner left.
25. Find the 3-7. F5 has one partner left.
26. Find the 4-6. G7 has one partner left.
27. Find the 4-9. F6 has one partner left.
28. Find the 1-4. K1 has one partner left.
29. Find the 3-9. K2 has one partner left.
30. Find the 3-6. F2 has one partner left.
31. Find the 4-4. K3 has one partner left.
32. Find the 8-9. G4 has one partner left.
33. Find the 0-5. G2 has one partner left.
34. Find the 0-2. F1 has one partner left.
35. Find the 5-7. D1 has one partner left.
36. Find the 1-9. E2 has one partner left.
37. Find the 1-6. E4 has one partner left.
38. Find the 3-8. H4 has one partner left.
39. Find the 9-9. H5 has one partner left.
40. Find the 0-8. K5 has one partner left.
41. Find the 8-8. H6 has one partner left.
42. Find the 7-9. C7 has one partner left.
43. Find the 6-9. H7 has one partner left.
44. Find the 2-4. A8 has one partner left.
45. Find the 2-9. E9 has one partner left.
46. Find the 1-3. G9 has one partner left.
47. Find the 0-4. H8 has one partner left.
48. Find the 4-5. K8 has one partner left.
49. Find the 5-5. D8 has one partner left.
50. Find the 3-4. A9 has one partner left.
51. Find the 0-9. B9 has one partner left.
52. Find the 2-5. C9 has one partner left.
53. Find the 4-8. D9 has one partner left.
54. Find the 5-8. J9 has one partner left.
55. Find the 6-7. G10 has one partner left.

Saved nine.svg, for 8.5 x 11 inch paper.
