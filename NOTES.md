# Notes

## Open questions
- **Are flips allowed when a booklet doesn't say?** We assume not, since a picture that can be built without them can be built by every reader.
- **Is a solution's mirror image, or a turn of it, a new solution?** SPEC.md only rules out swapping identical pieces, so it is. A symmetrical silhouette's count includes them.
- **Does a difference in area count as a finished search?** We assume so. If the pieces and the silhouette differ in area, the search ends before its first step, and the answer gives both areas.
- **How large can a coordinate be?** SPEC.md gives no limit. One beyond 100,000,000 either way is refused, so that the arithmetic stays exact. Nothing else has a limit.
- **How many pieces does a booklet have?** We assume under twenty. With more, a search may not end in minutes, even for a picture that can be built. One such has two sets of pentominoes, and rectangles of 10 by 6 and 8 by 7 joined by a neck of 4 by 1. A neck has no corner, so it's filled late. Larger sets would need a search that starts there, or a default for `--max-steps`.
- **Should `--svg` refuse to replace any file that isn't a drawing?** We assume not. So a slip such as `--svg other-booklet.txt` loses that file.

## Rules that must always hold
1. Anything that's called a solution uses every piece once, and covers the silhouette exactly, with no overlaps.
2. A piece is only shifted by whole squares, given quarter turns, and flipped if flips are allowed.
3. A picture is never called impossible unless a search of all those placements has finished. A search that was stopped says so.
4. Every solution is counted once. Swapping identical pieces never makes a new one.
5. A hint never leads to a dead end.
6. Every gap and overlap in an arrangement is reported, and none is made up.

## Other rules
- Pieces are identical if a permitted move turns one into the other, whatever their names and however they're drawn. So mirror images are identical only if flips are allowed.
- Without flips, `check` refuses any `flip`, even of a symmetrical piece.
- An outline may touch itself, but not cross itself. A spur with no width is ignored, wherever it goes. A hole has to be inside the shape as it stands after the lines above, and a part outside it. Either may touch the edge.
- A line, and any comment on it, ends at any of Unicode's line breaks, including a lone CR.
- In an arrangement, an unknown piece is bad input. A missing or repeated one is a fault.
- Each gap, overlap and stretch outside the silhouette is reported as one connected area with the same pieces on it. Its corners can be in the middle of a square.
- At a dead end, a hint takes back the fewest pieces from the end of the arrangement's lines. If a search for that is stopped, it names none.
- The same input always gives the same solutions and hints, in the same order.
- `verify` exits with 1 if any picture is impossible, even if others are undecided. `solve` and `count` exit with 3 if they were stopped, even if they had found some solutions.
- Pieces are lettered in the booklet's order, and the letters repeat after 62.
- A text drawing that's more than 30 squares wide or high is scaled down, and says so.
- `--svg` replaces its file, but refuses one that the command line names as an input, or that has just the text that came on standard input.
