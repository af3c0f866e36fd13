# Reviews

## 2027-01-08, at 982b486
Two bugs were found. Neither is a wrong answer.

### What was tried
- 15,000 random puzzles of up to 8 pieces, with face-up twins and mirror images, holes and separate parts, against a brute force written for this review. `survey`, `solve --all`, `hint --from` and the faults from `check` all agreed with it.
- 19,000 random outlines, with spurs, crossings, holes, parts and coordinates in the tens of millions. The refusals and areas were right, and nothing crashed.
- Bad `faceup` lines, names in other scripts, CR LF, byte-order marks, a booklet that's cut short or given twice, the edges of `-n` and `--max-steps`, `solve` piped into `check`, and `--svg` aimed at an input through links and pipes.
- The speed of some 25 booklets of 12 to 18 pieces. Most took under 3 seconds.

### Bug 1: with 14 to 17 pieces, a plain dead end or impossible picture takes minutes, or gets no answer
NOTES.md takes a booklet to have under twenty pieces, and README.md only warns of "two dozen pieces or more". These times were taken with up to four runs going on four cores.

**A hint.** Add this to a copy of examples/pentominoes.txt, called ring.txt:

    piece ring  0,0 3,0 3,3 0,3
      hole  1,1 2,1 2,2 1,2
    piece dot  0,0 1,0 1,1 0,1
    piece o  0,0 2,0 2,2 0,2
    piece i  0,0 4,0 4,1 0,1
    piece v  0,0 2,0 2,1 1,1 1,2 0,2
    picture q  0,0 10,0 10,8 0,8

`verify` builds q in under a second. Then a player puts the dot in a corner:

    echo 'dot at 0,0' | silhouettes hint ring.txt q --from -

- Right answer: a dead end, and "Take back dot", within seconds. Nothing else can fill the ring's hole.
- What it did: it printed nothing in 500 seconds, and was killed. Without o, i and v (14 pieces), and with `picture q 0,0 10,0 10,7 1,7 1,6 0,6`, it gave the right answer after 141 seconds.

**`verify`.** Each of these booklets has `flips yes`, the twelve pentominoes, one picture, and:

    piece t  0,0 3,0 3,1 2,1 2,2 1,2 1,1 0,1
    piece l  0,0 1,0 1,2 2,2 2,3 0,3
    piece s  1,0 3,0 3,1 2,1 2,2 0,2 0,1 1,1

The right answer for each is "impossible", within seconds.

| Other pieces | Picture | Why it's impossible | What it did |
|-|-|-|-|
| ring (16 in all) | `0,0 10,0 10,8 0,8` | No piece fits the ring's hole. | Nothing in 570 seconds |
| i and o (17) | `0,0 9,0 9,9 0,9` with `hole 3,4 5,4 4,5` | The hole has slanted edges, and no piece has one. | Nothing in 570 seconds |
| i and o (17) | `0,0 11,0 11,8 0,8` with `hole 5,2 7,4 5,6 3,4` | The same | "impossible", after 83 seconds |

### Bug 2: `--svg` destroys an input that's piped in as /dev/stdin
This takes a slip by the user, but it's one that NOTES.md says is caught. With a copy of examples/tangram.txt called book.txt:

    silhouettes solve book.txt fish --plain > mine.txt
    cat mine.txt | silhouettes check book.txt fish /dev/stdin --svg mine.txt
    cat book.txt | silhouettes verify /dev/stdin --svg book.txt

- Right answer: "--svg would overwrite …" and exit code 2, with the file kept. NOTES.md says that `--svg` refuses a file "that has just the text that came on standard input", and it does so if the arrangement is given as `-`. A booklet can't be given as `-`.
- What it did: both commands answered as usual, and replaced the file with the drawing, with no warning. So does `hint --from /dev/stdin`.

### For the owner to decide
These are as README.md, NOTES.md or the ticket say, but could hurt.
1. `--svg` replaces any other file without asking. `verify tangram.txt --svg pentominoes.txt` lost the second booklet. Should it refuse a file that isn't a drawing?
2. With a face-up piece, a picture and its mirror image can be different puzzles. With `flips yes`, `piece a 0,0 1,0 2,1 1,1` and `faceup a`, a survey of that shape and its mirror image says `right: impossible … (face up: a); repeats left`, where left can be built. A maker who drops repeats could drop the one that works.
3. A hint goes by the pieces' names, though a face-up piece looks like its twin from above. With that shape as `piece a b`, and `picture q 0,0 1,0 2,1 1,2 0,2 1,1`, `b at 0,0` gets "Take back b". It doesn't say that a belongs in just that place.
4. A search has no step limit unless one is given, and prints nothing while it runs. In bug 1, a user can't tell it from a hang.

## 2027-01-08, second review, at 7731a84
No new bug was found. The code hasn't changed since the review above, so its two bugs and four questions are still open.

### What was tried
- **Longer searches.** About 2,600 random puzzles of 9 to 12 pieces, with necks, holes and face-up pieces, at scales up to a million, against a brute force written for this review. `survey` had the right verdict and both counts for each. In a sample of them, 85% took over 2,000 steps, which is long enough for the search to look for walled-off areas. Any with over 300,000 steps or 150,000 solutions were left out.
- **Drawings.** 50,000 right and wrong arrangements through `check --svg`. In the SVG, each quarter of each square had the right color, and each letter lay on its piece. The full-size text drawings had the right letters and marks.
- **Limits and hints.** 35,000 runs of `solve` with `-n` and `--max-steps`, with and without `--distinct`. Each printed the start of the full list, and gave an exact count only if that was all of it. Following the hints solved each of those 1,450 puzzles, some with coordinates of 100,000,000.
- **Speed with up to 12 pieces.** `verify` on 43,000 booklets of rectangles, triangles, slants, rings or pentominoes took 7 seconds at worst. With long necks, `verify` and `hint` took a second at worst, for the pentominoes or two tangrams.
- **Large outlines.** Two pieces of 10,000 corners took 2 seconds, and a picture of 10,000 `part` lines took 5.
- **The command line and files.** Names such as `flip`, `at`, `-1` and `--all`, inputs from `<(…)`, closed streams, UTF-16 and Latin-1, and `--svg` aimed at a folder, a device, a dangling link and standard output.

### For the owner to decide
None of these breaks a rule, but each could mislead or hurt.
1. An SVG says "impossible" without saying under which rules. With `piece a 0,0 1,0 2,1 1,1` and `picture west 1,0 2,0 1,1 0,1`, `survey` prints "impossible on the grid with quarter turns and no flips; a flip would solve it". Its answer sheet says just "west: impossible". Should the sheet, which may be passed on alone, say the rest?
2. An SVG shows neither a face-up piece nor a forbidden flip. Give `check --svg` the second solution of the tangram's square, which has `slant flip at 0,3`. With `faceup slant` it's refused, and without that it's solved, but the two drawings are the same, byte for byte. So are those from `show`.
3. Putting `#` before a `picture` line hands its `hole` and `part` lines to the shape above, with no warning if they fit. Do that to `picture fish` in examples/tangram.txt, and `verify` says "hourglass: impossible … The search finished after 11 steps", though the hourglass as it was drawn can be built. Should a comment or a blank line end a shape?
4. A hint takes pieces back from the end of the file, so it can undo good moves. In the tangram's square, put down `small1 at 1,3`, `large1 at 0,0`, `large2 turn 270 at 0,0` and `medium turn 180 at 2,2`. The hint takes back all four, though taking back small1 is enough. NOTES.md gives this rule, but README.md doesn't tell a player that the lines' order matters.
5. `solve --all --svg` has no limit on its size. Nine bars, 1 to 9 squares long, have 362,880 solutions in a 45 by 1 picture. That took 2.2 GB of memory and wrote 895 MB. A tenth bar would make ten times as many.
