# Notes

## Open questions
- **Are flips allowed when a booklet doesn't say?** We assume not, since a picture that can be built without them can be built by every reader.
- **Is a solution's mirror image, or a turn of it, a new solution?** SPEC.md only rules out swapping identical pieces, so it is. A symmetrical silhouette's count includes them.
- **Does a difference in area count as a finished search?** We assume so. If the pieces and the silhouette differ in area, the search ends before its first step, and the answer gives both areas.

## Rules that must always hold
1. Anything that's called a solution uses every piece once, and covers the silhouette exactly, with no overlaps.
2. A piece is only shifted by whole squares, given quarter turns, and flipped if flips are allowed.
3. A picture is never called impossible unless a search of all those placements has finished. A search that was stopped says so.
4. Every solution is counted once. Swapping identical pieces never makes a new one.
5. A hint never leads to a dead end.
6. Every gap and overlap in an arrangement is reported, and none is made up.
