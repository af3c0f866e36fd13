piece roof   0,1 1,0 2,1
piece brick  0,0 2,0 2,1 0,1

picture house  0,1 1,0 2,1 2,2 0,2
picture boat   0,0 4,0 3,1 1,1
