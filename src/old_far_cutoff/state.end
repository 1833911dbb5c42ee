
1483515666 4811 18 2 3868
