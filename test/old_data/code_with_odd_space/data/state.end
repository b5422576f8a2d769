
1323173771 12853 11 3 8716
