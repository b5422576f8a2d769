
3678265089 19321 33 2 5322
