#!/bin/sh
# Solves and checks puzzles far larger than any wooden one with the built program, $PROGRAM.
set -eu

solve_and_check() {
  "$PROGRAM" solve "$1" p --plain > solution
  "$PROGRAM" hint "$1" p --level 3 > hint
  grep -q '^Hint 3' hint
  "$PROGRAM" check "$1" p solution --svg drawing.svg > report
  grep -q '^p: solved' report
  "$PROGRAM" survey "$1" -n 2 > report
  grep -qxF "p: $2" report
}

# 20,000 pieces.
{
  echo "piece $(seq -s ' ' 20000) 0,0 1,0 0,1"
  echo 'picture p 0,0 100,0 100,100 0,100'
} > many
solve_and_check many 'at least 2 distinct solutions'

# 20,000 slants, of which half are face up. The picture needs all of the others flipped.
{
  echo 'flips yes'
  seq -f 'faceup %g' 2 2 20000
  echo "piece $(seq -s ' ' 20000) 0,0 1,0 2,1 1,1"
  echo 'picture p 0,0 100,0 200,100 100,200 0,200 100,100'
} > marked
solve_and_check marked '1 distinct solution (1 in all); needs a flip'
test "$(grep -c '^[0-9]*[13579] flip' solution)" = 10000
test "$(grep -c '^[0-9]* flip' solution)" = 10000

# 900 holes, with a neck between each and the next.
{
  echo "piece $(seq -s ' ' 2821) 0,0 1,0 1,1 0,1"
  echo 'picture p 0,0 61,0 61,61 0,61'
  for x in $(seq 1 2 59); do
    for y in $(seq 1 2 59); do
      echo "hole $x,$y $((x + 1)),$y $((x + 1)),$((y + 1)) $x,$((y + 1))"
    done
  done
} > holes
solve_and_check holes '1 distinct solution (1 in all)'

# The largest coordinates, and a piece that's placed as far out as it can be.
far=100000000
{
  echo "piece a b -$far,-$far $far,-$far -$far,$far"
  echo "picture p -$far,-$far $far,-$far $far,$far -$far,$far"
} > huge
solve_and_check huge '1 distinct solution (2 in all)'
code=0
echo "a turn 180 at $far,$far" | "$PROGRAM" check huge p - --svg drawing.svg > report || code=$?
test "$code" = 1
grep -q '^Outside the silhouette, under a: area 20000000000000000,' report

# 5,000 pictures, of which the second half repeat the first.
{
  echo 'piece a b 0,0 1,0 1,1 0,1'
  for x in $(seq 2500); do
    echo "picture wide$x 0,0 1,0 1,1 0,1"
    echo "part $x,0 $((x + 1)),0 $((x + 1)),1 $x,1"
  done
  for y in $(seq 2500); do
    echo "picture tall$y 0,0 1,0 1,1 0,1"
    echo "part 0,$y 1,$y 1,$((y + 1)) 0,$((y + 1))"
  done
} > thick
"$PROGRAM" survey thick > report
grep -qxF 'tall2500: 1 distinct solution (1 in all); repeats wide2500' report
grep -qxF 'Built 5,000 of 5,000 pictures. Unique: 5,000. Repeats: 2,500.' report

# More dead ends than fit in memory. The bar is too long, wherever the rest go.
{
  echo "piece $(seq -s ' ' 98) 0,0 1,0 0,1"
  echo 'piece s1 s2 0,0 1,0 1,1 0,1'
  echo 'piece t1 t2 t3 t4 0,0 2,0 1,1'
  echo 'piece bar 0,0 9,0 9,1 0,1'
  echo 'picture p 0,0 8,0 8,8 0,8'
} > crowded
"$PROGRAM" verify crowded --max-steps 3000000 | grep '^p: impossible.* search finished'

# 3,000 rings, each with a dot in it.
{
  echo "piece $(seq -s ' ' -f 'ring%g' 3000) 0,0 3,0 3,3 0,3"
  echo 'hole 1,1 2,1 2,2 1,2'
  echo "piece $(seq -s ' ' -f 'dot%g' 3000) 0,0 1,0 1,1 0,1"
  echo 'picture p 0,0 180,0 180,150 0,150'
} > rings
"$PROGRAM" count rings p --max-steps 20000 | grep '^p: .*1 solution'

# 300 dominoes are down, and the second of them leaves an odd area on each side.
{
  echo "piece $(seq -s ' ' 400) 0,0 2,0 2,1 0,1"
  echo 'picture p 0,0 800,0 800,1 0,1'
} > lane
seq 300 | awk '{ print $1, "at", ($1 == 2 ? 701 : 2 * $1) ",0" }' > moves
"$PROGRAM" hint lane p --from moves | grep -xF 'Take back 2, and it can be finished.'

# The foot of the sheet names all 10,000 face-up pieces.
{ cat marked; echo 'picture speck 0,0 1,0 0,1'; } > unbuilt
"$PROGRAM" count unbuilt speck --svg drawing.svg | grep -c '^speck: impossible'
test "$(grep 'font-size="12">' drawing.svg | grep -o ' *[0-9]*[02468][,)]' | wc -l)" = 10000
