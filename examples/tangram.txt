# The seven pieces of the tangram, and some pictures for them.
flips yes

piece large1 large2  0,0 4,0 2,2
piece medium         0,0 2,0 0,2
piece small1 small2  0,0 2,0 1,1
piece diamond        1,0 2,1 1,2 0,1
piece slant          0,0 2,0 3,1 1,1

picture square     0,0 4,0 4,4 0,4
picture mountain   4,0 8,4 0,4
picture rocket     3,0 6,3 4,3 4,7 3,6 2,7 2,3 0,3
picture hourglass  0,0 6,0 4,2 6,4 0,4 2,2
picture fish       0,2 2,0 4,0 6,2 4,4 2,4
  hole             2,2 4,0 4,4
  part             6,2 8,0 8,4

# This one has the right area, but it can't be built.
picture window     3,0 6,3 3,6 0,3
  hole             3,2 4,3 3,4 2,3
