# Notes

## Open questions
None.

## Rules that must always hold
1. Anything that's called a solution uses every piece once, and covers the silhouette exactly, with no overlaps.
2. A piece is only shifted by whole squares, given quarter turns, and flipped if flips are allowed. No solution, hint or accepted arrangement has a face-up piece flipped.
3. A picture is never called impossible unless a search of all those placements has finished. A search that was stopped says so.
4. Every solution is counted once. Swapping identical pieces never makes a new one.
5. A hint never leads to a dead end. Once the pieces that it names are taken back, the picture can be finished, and none of them could have stayed.
6. Every gap and overlap in an arrangement is reported, and none is made up.
7. Every solution is alike to exactly one of the distinct solutions of a finished search: none is lost, and no two are alike.
8. An exact count, "unique", "impossible" and "needs a flip" each rest on a finished search.
9. `--svg` never changes a booklet or an arrangement.

## Other rules
- Without `--distinct`, a solution's mirror image, or a turn of it, is a new solution.
- A repeat names the earliest picture that it repeats, and still gets its own search and answer.
- A search that has nothing left to try when it reaches `-n` has finished, so its count is exact.
- `survey` settles its remark about flips by a second search, with the opposite rule on flips, which ends at its first solution. That solution is never counted or drawn. A picture that's undecided gets no such remark.
- A difference in area counts as a finished search. It ends before its first step, and every command but `survey` gives both areas.
- A coordinate beyond 100,000,000 either way is refused, so that the arithmetic stays exact. Nothing else has a limit.
- A booklet is taken to have under twenty pieces, but more are accepted.
- Pieces that are only tried in a ring's holes, before the ring has a place, aren't steps. A search makes at most 1,000 such tries, and one more for every eight steps.
- Pieces are identical if a permitted move turns one into the other, whatever their names and however they're drawn. So mirror images are identical only if one of them may be flipped.
- A face-up piece is identical to an unmarked one of the same shape, so marking a piece never raises a count.
- `show` says `, face up` even where flips aren't allowed.
- A solution or a hint uses a face-up piece before an identical one that may be flipped, unless their shape is its own mirror image.
- A hint takes the pieces that are down by their names. So an unmarked piece that lies where its face-up twin has to go is a dead end.
- Without flips, `check` refuses any `flip`, even of a symmetrical piece.
- An outline may touch itself, but not cross itself. A spur with no width is ignored, wherever it goes. A hole has to be inside the shape as it stands after the lines above, and a part outside it. Either may touch the edge.
- A line, and any comment on it, ends at any of Unicode's line breaks, including a lone CR.
- A comment's first word ends at any of Unicode's spaces, or at another `#`. `Picture`, `pictures` and `picture:` are other words, so they end no shape.
- The message for a bad `faceup` line gives each of its names that isn't a piece's.
- In an arrangement, an unknown piece is bad input. A missing or repeated one is a fault.
- Each gap, overlap and stretch outside the silhouette is reported as one connected area with the same pieces on it. Its corners can be in the middle of a square.
- At a dead end, the first lines need no searches of their own if the picture can be finished with them all. So `--max-steps` can allow a hint that a search for just the first line wouldn't.
- The same input always gives the same solutions and hints, in the same order.
- `verify` exits with 1 if any picture is impossible, even if others are undecided. `solve` and `count` exit with 3 if they were stopped, even if they had found some solutions.
- Pieces are lettered in the booklet's order, and the letters repeat after 62.
- An SVG is made wider and taller as needed for the words at its foot. They're broken into lines only at spaces.
- A text drawing that's more than 30 squares wide or high is scaled down, and says so.
- `--svg` looks at its file again just before it writes. If something else has been written there since, as by `> FILE`, it's kept, and the command exits with 2 after its answer.
- `/dev/stdout` and `/dev/stderr` are devices to `--svg`, even when they're redirected to a file. The drawing is added to it.
