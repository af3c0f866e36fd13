import ./brute_force { Sample }
import ./cell_shapes
import ./pruning { steps_per_check }
import ./random_puzzles
import ./samples {
  bent_fours, copies, hole, mirrored_slant, pentominoes, puzzle_of, rectangle, ring, slant, tangram,
  tangram_square,
}
import ./searches { count, outcome_of, partition_of, solutions }

fn dominoes(width: Int, height: Int) -> Text {
  copies(width * height / 2, "d", rectangle(2, 1)) + "picture floor {rectangle(width, height)}"
}

test "the tangram makes its square in eight ways, and half of them need a flip" {
  expect count("flips yes\n{tangram_square}") == 8
  expect count("flips no\n{tangram_square}") == 4
}

test "swapping identical pieces isn't a new solution" {
  expect count(dominoes(4, 4)) == 36
  expect count(dominoes(2, 10)) == 89
  expect count(copies(8, "half", "0,0 1,0 0,1") + "picture square {rectangle(2, 2)}") == 16
}

test "a piece can go in another's hole, but not over the silhouette's" {
  expect count("piece ring {ring}\npiece dot {rectangle(1, 1)}\npicture full {rectangle(3, 3)}")
    == 1
  expect count("piece slab {rectangle(4, 2)}\npicture ring {ring}") == 0
  expect count(copies(4, "d", rectangle(2, 1)) + "picture ring {ring}") == 2
}

test "a piece can't pass through a neck that's only a point" {
  hourglass = "picture hourglass 0,0 2,0 1,1\npart 1,1 2,2 0,2"
  expect count("piece a b 0,0 2,0 1,1\n{hourglass}") == 1
  expect count("piece a 1,0 2,1 1,2 0,1\n{hourglass}") == 0
}

test "a search that's stopped is never called impossible" {
  // Opposite corners of a chessboard have the same color, so dominoes can't cover the rest.
  board = copies(7, "d", rectangle(2, 1)) + "picture cut 1,0 4,0 4,3 3,3 3,4 0,4 0,1 1,1"
  whole = outcome_of(board)
  expect whole.verdict() == :impossible and whole.steps > 1
  expect outcome_of(board, Limits { steps: whole.steps }).verdict() == :impossible
  expect outcome_of(board, Limits { steps: each(0..whole.steps) }).verdict() == :undecided
}

test "a dead end isn't searched again for each way of reaching it" {
  // The halves can be laid in half a million ways, and the bar never fits.
  pieces = copies(38, "half", "0,0 1,0 0,1") + "piece bar {rectangle(6, 1)}"
  expect outcome_of("{pieces}\npicture p {rectangle(5, 5)}", Limits { steps: 1000 }).verdict()
    == :impossible
  expect count(dominoes(6, 6)) == 6728
}

test "a part whose area no pieces add up to is soon given up" {
  // The pieces all have an even area, and each part has an odd one.
  (right, bottom) = (each(3, 7, 9, 15), each(3, 7, 11))
  pieces = copies(right * bottom - 4, "d", rectangle(2, 1)) + copies(2, "block", rectangle(2, 2))
  mirrored = "-1,0 {-1 - right},0 {-1 - right},{bottom} -1,{bottom}"
  booklet = "{pieces}picture p {rectangle(right, bottom)}\npart {mirrored}"
  expect outcome_of(booklet, Limits { steps: 5000 }).verdict() == :impossible
}

test "giving up on misfits loses no solution" {
  // Each half has 36 solutions, and a domino that's half in the neck leaves both with an odd area.
  dumbbell = "{rectangle(4, 4)}\npart 4,1 6,1 6,2 4,2\npart 6,0 10,0 10,4 6,4"
  outcome = outcome_of("{copies(17, "d", rectangle(2, 1))}picture p {dumbbell}")
  expect outcome.found == 36 * 36 and outcome.steps > 3 * steps_per_check
}

test "a search stops when it has found enough" {
  outcome = outcome_of(dominoes(4, 4), Limits { solutions: 5 })
  expect outcome.found == 5 and outcome.ending == :found_enough
}

test "different areas end the search at once" {
  outcome = outcome_of("{tangram}\npicture p {rectangle(each(3, 5), 4)}")
  expect outcome.verdict() == :impossible and outcome.steps == 0
}

test "large pieces are no harder than small ones" {
  size = 100_000_000
  expect count("piece a b 0,0 {size},0 0,{size}\npicture square {rectangle(size, size)}") == 2
}

// Returns how many solutions there are.
fn compare_with_brute_force(sample: Sample) -> Int {
  (found, outcome) = solutions(puzzle_of(sample.booklet), [], Limits {})
  placements = found.flat_map(solution => solution.placements)
  expect not placements.any(each => each.pose.is_flipped and sample.face_up.has(each.piece))

  expected = sample.partitions(sample.allows_flips)
  expect found.map(solution => partition_of(solution)).sorted() == expected.keys().sorted()
  expect outcome.found == expected.size and outcome.ending == :finished
  expected.size
}

test "the search finds just what brute force does, and each solution once" (seed: u32) {
  _ = compare_with_brute_force(random_puzzles.sample(seed))
}

test "a limit only cuts the solutions short, and the search then says so" (seed: u32, limit: u8) {
  puzzle = puzzle_of(random_puzzles.sample(seed).booklet)
  (all, whole) = solutions(puzzle, [], Limits {})

  steps = Int(limit) % (whole.steps + 1)
  (early, stopped) = solutions(puzzle, [], Limits { steps })
  expect early == all[..stopped.found] and stopped.steps == steps
  expect stopped.ending == if steps == whole.steps { :finished } else { :out_of_steps }

  wanted = Int(limit) % (all.size + 1) + 1
  (enough, satisfied) = solutions(puzzle, [], Limits { solutions: wanted })
  expect enough == all.first_items(wanted)
  if wanted < all.size { expect satisfied.ending == :found_enough }
}

test "a search from pieces that are down finds each solution that has them" (seed: u32, down: u8) {
  sample = random_puzzles.sample(seed)
  puzzle = puzzle_of(sample.booklet)
  whole = first(puzzle, [], none).0 else return
  placed = whole.placements.last_items(Int(down) % puzzle.pieces.size + 1)
  covered = placed.map(each => cell_shapes.placed(sample.pieces[each.piece], each))

  found = solutions(puzzle, placed, Limits {}).0.map(solution => {
    solution.placements.map(each => cell_shapes.placed(sample.pieces[each.piece], each)).sorted()
  })

  all = sample.partitions(sample.allows_flips).keys()
  expect found.sorted() == all.filter(each => covered.all(cells => each.has(cells))).sorted()
}

test "the random puzzles include impossible ones, and ones with one solution or many" {
  counts = List.filled_by(60, seed => compare_with_brute_force(random_puzzles.sample(seed)))
  expect counts.count(found => found == 0) >= 5
  expect counts.count(found => found == 1) >= 5
  expect counts.count(found => found > 4) >= 5
}

test "a face-up piece and its twin are identical, though only one can be flipped" {
  (left, right) = (slant, mirrored_slant)
  twins = "flips yes\npiece a b {left}\nfaceup {each("a", "b")}"
  expect count("{twins}\npicture lefts {left}\npart 0,2 1,2 2,3 1,3") == 1
  expect count("{twins}\npicture left-first {left}\npart 1,2 2,2 1,3 0,3") == 1
  expect count("{twins}\npicture right-first {right}\npart 0,2 1,2 2,3 1,3") == 1
  expect count("{twins}\npicture rights {right}\npart 1,2 2,2 1,3 0,3") == 0
}

test "marking a piece that's its own mirror image changes no solution" {
  booklet = "flips yes\n{tangram_square}"
  expect solutions(puzzle_of("{booklet}\nfaceup large2 small1 diamond"), [], Limits {})
    == solutions(puzzle_of(booklet), [], Limits {})
}

test "with face-up pieces, the search finds just what brute force does" (seed: u32) {
  _ = compare_with_brute_force(random_puzzles.marked_sample(seed))
}

test "the random marks include some that rule out a few of the solutions, and some all" {
  counts = List.filled_by(100, seed => {
    marked = random_puzzles.marked_sample(seed)
    unmarked = Sample { ..marked, face_up: [] }
    (compare_with_brute_force(marked), unmarked.partitions(marked.allows_flips).size)
  })

  expect counts.count(((kept, all)) => 0 < kept < all) >= 5
  expect counts.count(((kept, all)) => 0 == kept < all) >= 5
}

test "marking some twins leaves just the solutions that have enough of them unflipped" {
  booklet = "flips yes\n{copies(12, "l", "0,0 3,0 3,1 1,1 1,2 0,2")}picture p {rectangle(8, 6)}"
  all = solutions(puzzle_of(booklet), [], Limits {}).0
  marks = each(1, 6, 9, 12)
  expected = all.count(one => one.placements.count(each => not each.pose.is_flipped) >= marks)
  outcome = outcome_of(booklet + List.filled_by(marks, at => "\nfaceup l{11 - at}").join(""))
  expect outcome.found == expected and outcome.ending == :finished

  // With twins of both kinds, it goes on long enough to remember dead ends and look for misfits.
  if marks < 12 { expect outcome.steps > steps_per_check }
}

// Expects a booklet to be impossible with the pentominoes added, and not just by its area.
fn expect_soon_impossible(booklet: Str) {
  outcome = outcome_of("{pentominoes}\n{booklet}", Limits { steps: 5 * steps_per_check })
  expect outcome.verdict() == :impossible and outcome.steps > 0
}

type Inner = Int where 2 <= it <= 5
type Unmatched = in_picture | more_than_pieces_have | on_a_piece

test "a slanted edge that nothing can lie along is soon found out, wherever it is" (
  x: Inner,
  y: Inner,
  unmatched: Unmatched,
) {
  set_time_limit(120s)
  diamond = "{x},{y} {x + 1},{y + 1} {x},{y + 2} {x - 1},{y + 1}"
  (pieces, hole) = match unmatched {
    :in_picture => ("piece a {rectangle(3, 1)}\npiece b {rectangle(2, 2)}", "hole {diamond}")
    :more_than_pieces_have => ("piece a b 0,0 4,0 3,1 0,1", "hole {diamond}")
    :on_a_piece => ("piece a {diamond}\npiece b {rectangle(7, 1)}", "")
  }

  expect_soon_impossible("flips yes\n{bent_fours}\n{pieces}\npicture p {rectangle(9, 9)}\n{hole}")
}

// A picture that's ten squares wide, and whose last row may be short.
fn tray(area: Int) -> Text {
  (rows, rest) = (area / 10, area % 10)
  "picture p 0,0 10,0 10,{rows} {rest},{rows} {rest},{rows + 1} 0,{rows + 1}"
}

// What there is for the holes of some rings.
type Supply = nothing | one_piece | one_picture_hole | cramped_picture_hole | close_picture_holes

test "holes that can't all be filled are soon found out, whatever is short" {
  set_time_limit(120s)
  (width, height, supply) = (each(1..4), each(1..4), each(Supply.all))
  (inside, own) = (width * height, hole(1, 1, width, height))
  (rings, others, holes, more_area) = match supply {
    :nothing => (1, "", "", 0)
    :one_piece => (2, "piece plug {rectangle(width, height)}", "", inside)
    :one_picture_hole => (2, "", own, inside)
    :cramped_picture_hole => (1, "", own + hole(0, 0, 1, 1), inside + 1)
    :close_picture_holes => (2, "", own + hole(width + 2, 1, width, height), 2 * inside)
  }

  pieces = copies(rings, "ring", rectangle(width + 2, height + 2) + own) + others
  area = 60 + rings * (2 * (width + height) + 4) + more_area
  expect_soon_impossible("flips yes\n{pieces}\n{tray(area)}{holes}")
}

test "a hole that only a forbidden flip would fill is soon found out" {
  frame = "piece ring {rectangle(5, 4)}\nhole 1,1 3,1 3,2 4,2 4,3 2,3 2,2 1,2"
  plug = "piece s 1,0 3,0 3,1 2,1 2,2 0,2 0,1 1,1"
  expect_soon_impossible(
    "{each("flips no", "flips yes\nfaceup ring s")}\n{frame}\n{plug}\n{tray(80)}"
  )
}

test "a large hole that many pieces go into, but none fill, is soon found out" {
  set_time_limit(120s)
  frame = "piece ring {rectangle(6, 6)}{hole(1, 1, 4, 4)}"
  outcome = outcome_of("flips yes\n{pentominoes}\n{frame}\n{tray(80)}", Limits { steps: 100_000 })
  expect outcome.verdict() == :impossible
}
