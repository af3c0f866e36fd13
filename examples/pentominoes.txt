# The twelve pentominoes, whose counts of solutions are well known.
flips yes

piece F  1,0 3,0 3,1 2,1 2,3 1,3 1,2 0,2 0,1 1,1
piece I  0,0 5,0 5,1 0,1
piece L  0,0 1,0 1,3 2,3 2,4 0,4
piece N  0,0 2,0 2,1 4,1 4,2 1,2 1,1 0,1
piece P  0,0 2,0 2,2 1,2 1,3 0,3
piece T  0,0 3,0 3,1 2,1 2,3 1,3 1,1 0,1
piece U  0,0 1,0 1,1 2,1 2,0 3,0 3,2 0,2
piece V  0,0 1,0 1,2 3,2 3,3 0,3
piece W  0,0 1,0 1,1 2,1 2,2 3,2 3,3 1,3 1,2 0,2
piece X  1,0 2,0 2,1 3,1 3,2 2,2 2,3 1,3 1,2 0,2 0,1 1,1
piece Y  0,1 1,1 1,0 2,0 2,1 4,1 4,2 0,2
piece Z  0,0 2,0 2,2 3,2 3,3 1,3 1,1 0,1

picture 20x3  0,0 20,0 20,3 0,3
picture 10x6  0,0 10,0 10,6 0,6
picture courtyard  0,0 8,0 8,8 0,8
  hole  3,3 5,3 5,5 3,5
