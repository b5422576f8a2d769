
496356822 19882 6 3 19167
