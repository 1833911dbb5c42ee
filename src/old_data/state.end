
2357245799 2544 7 3 2495
