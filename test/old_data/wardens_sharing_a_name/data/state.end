
1627376811 27328 46 2 5757
