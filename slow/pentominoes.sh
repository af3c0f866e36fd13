#!/bin/sh
# Counts the pentominoes' best known rectangle with the built program, $PROGRAM. It takes about a
# minute. The published count is 2,339, which leaves out each solution's turn and mirror images.
set -eu

"$PROGRAM" count "$(dirname "$0")/../examples/pentominoes.txt" 10x6 | grep '^10x6: 9,356 solutions'
