# Notes

## Rules that must always hold
1. Anything that's called a solution uses every piece once, and covers the silhouette exactly, with no overlaps.
2. A piece is only shifted by whole squares, given quarter turns, and flipped if flips are allowed. No solution, hint or accepted arrangement has a face-up piece flipped.
3. "Impossible", an exact count, "unique" and "needs a flip" each rest on a finished search of all those placements. A search that was stopped says so.
4. A finished search counts every solution once, and swapping identical pieces never makes a new one. Each solution is alike to exactly one of the distinct solutions.
5. A hint never leads to a dead end. Once the pieces that it names are taken back, the picture can be finished, and none of them could have stayed.
6. Every gap and overlap in an arrangement is reported, and none is made up.
7. `--svg` never changes a booklet or an arrangement.

## Other rules

### Reading files
- An outline may touch itself, but not cross itself. A spur with no width is ignored, wherever it goes. A hole has to be inside the shape as it stands after the lines above, and a part outside it. Either may touch the edge.
- A coordinate beyond 100,000,000 either way is refused, so that the arithmetic stays exact. Nothing else has a limit. A booklet is taken to have under twenty pieces, but more are accepted.
- A line, and any comment on it, ends at any of Unicode's line breaks, including a lone CR.
- A comment's first word ends at any of Unicode's spaces, or at another `#`. `Picture`, `pictures` and `picture:` are other words, so they end no shape.
- The message for a bad `faceup` line gives each of its names that isn't a piece's.

### Searching and counting
- The same input always gives the same solutions and hints, in the same order.
- Pieces are identical if a permitted move turns one into the other, whatever their names and however they're drawn. So mirror images are identical only if one of them may be flipped, and marking a piece as face up never raises a count. Of identical pieces, a solution or a hint uses a face-up one before one that may be flipped, unless their shape is its own mirror image.
- A search that has nothing left to try when it reaches `-n` has finished, so its count is exact.
- A difference in area counts as a finished search. It ends before its first step, and every command but `survey` gives both areas.
- Pieces that are only tried in a ring's holes, before the ring has a place, aren't steps. A search makes at most 1,000 such tries, and one more for every eight steps.
- `verify` exits with 1 if any picture is impossible, even if others are undecided. `solve` and `count` exit with 3 if they were stopped, even if they had found some solutions.
- In a survey, a repeat names the earliest picture that it repeats, and still gets its own search and answer.
- `survey` settles its remark about flips by a second search, with the opposite rule on flips, which ends at its first solution. That solution is never counted or drawn. A picture that's undecided gets no such remark.

### Checks and hints
- In an arrangement, an unknown piece is bad input. A missing or repeated one is a fault. Without flips, so is any `flip`, even of a symmetrical piece.
- Each gap, overlap and stretch outside the silhouette is reported as one connected area with the same pieces on it. Its corners can be in the middle of a square.
- A hint takes the pieces that are down by their names. So an unmarked piece that lies where its face-up twin has to go is a dead end.
- At a dead end, the first lines need no searches of their own if the picture can be finished with them all. So `--max-steps` can allow a hint that a search for just the first line wouldn't.

### Drawings
- Pieces are lettered in the booklet's order, and the letters repeat after 62.
- `show` says `, face up` even where flips aren't allowed.
- A text drawing that's more than 30 squares wide or high is scaled down, and says so.
- An SVG is made wider and taller as needed for the words at its foot. They're broken into lines only at spaces.
- `--svg` looks at its file again just before it writes. If something else has been written there since, as by `> FILE`, it's kept, and the command exits with 2 after its answer. But `/dev/stdout` and `/dev/stderr` count as devices even when they're redirected to a file, and the drawing is added to it.
