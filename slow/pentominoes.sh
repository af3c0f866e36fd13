#!/bin/sh
# Counts the pentominoes' best known rectangle with the built program, $PROGRAM. Each command
# takes about a minute. The published count is 2,339, which leaves out turns and mirror images.
set -eu
book=$(dirname "$0")/../examples/pentominoes.txt

"$PROGRAM" count "$book" 10x6 | grep '^10x6: 9,356 solutions'
"$PROGRAM" survey "$book" | grep '^10x6: 2,339 distinct solutions (9,356 in all)'
