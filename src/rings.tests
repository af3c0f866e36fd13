import ./puzzle { Placement }
import ./random_puzzles
import ./samples { copies, hole, placements_of, puzzle_of, rectangle }
import ./searches { parts_of_solutions }

fn rules_out(puzzle: Puzzle, placed: [Placement], allowance: Int = 100_000) -> Bool {
  position = Position.new(puzzle, placed)
  var rings = Rings.new(position)
  rings.spent = first_allowance - allowance
  rings.have_unfillable_hole(position, steps: 0)
}

fn rules_out_after(booklet: Str, moves: Str) -> Bool {
  puzzle = puzzle_of(booklet)
  rules_out(puzzle, placements_of(puzzle, moves))
}

test "no part of a solution has an unfillable hole" (seed: u32, down: u8) {
  puzzle = puzzle_of(random_puzzles.ringed_sample(seed).booklet)
  for placed in parts_of_solutions(puzzle, down, most: 5) { expect not rules_out(puzzle, placed) }
}

const dot = "piece dot {rectangle(1, 1)}"
const ring = "piece ring {samples.ring}"
const slot = "piece slot {rectangle(5, 3)}{hole(1, 1, 3, 1)}"
const frame = "piece frame {rectangle(5, 5)}{hole(1, 1, 3, 3)}"
const zigzag = "hole 1,1 3,1 3,2 4,2 4,3 2,3 2,2 1,2"
const mirrored = "1,0 3,0 3,1 2,1 2,2 0,2 0,1 1,1"

test "no part of a solution with nested rings, several islands or a flip has an unfillable hole" {
  set_time_limit(120s)
  puzzle = puzzle_of(
    each(
      "{dot}\n{ring}\n{frame}\npicture nested {rectangle(5, 5)}",
      "{ring}\n{frame}\npicture nested {rectangle(5, 5)}{hole(2, 2, 1, 1)}",
      "{slot}\npiece a b c {rectangle(1, 1)}\npicture turned {rectangle(3, 5)}",
      "{slot}\n{dot}\npicture two {rectangle(3, 5)}{hole(1, 1, 1, 1)}{hole(1, 3, 1, 1)}",
      "{slot}\n{ring}\npiece a b c {rectangle(1, 1)}\npicture p {rectangle(8, 3)}{hole(1, 1, 1, 1)}",
      "piece both {rectangle(5, 3)}{hole(1, 1, 1, 1)}{hole(3, 1, 1, 1)}\n{dot}\n"
        + "picture p {rectangle(3, 5)}{hole(1, 3, 1, 1)}",
      "piece pinched {rectangle(3, 3)}{hole(0, 0, 1, 1)}{hole(1, 1, 1, 1)}\n{dot}\n"
        + "picture p {rectangle(3, 3)}{hole(2, 0, 1, 1)}",
      "flips yes\npiece z {rectangle(5, 4)}\n{zigzag}\npiece s {mirrored}\nfaceup {each("s", "z")}\n"
        + "picture p {rectangle(5, 4)}",
    )
  )

  for down in 0..(1 << puzzle.pieces.size) {
    parts = parts_of_solutions(puzzle, down, most: 5)
    expect not parts.is_empty() and not parts.any(placed => rules_out(puzzle, placed))
  }
}

test "a ring goes around a piece that's down just where it has room" {
  (x, y) = (each(0..4), each(0..3))
  booklet = "{ring}\n{dot}\npiece bar {rectangle(3, 1)}\npicture p {rectangle(4, 3)}"
  expect rules_out_after(booklet, "dot at {x},{y}") == not (y == 1 and x is 1 | 2)
}

test "two islands have to be as far apart as the holes are" {
  far = 10_000_000
  booklet = "piece both {rectangle(5 * far, 3 * far)}{hole(far, far, far, far)}"
    + "{hole(3 * far, far, far, far)}\npiece a b {rectangle(far, far)}\n"
    + "picture p {rectangle(9 * far, 3 * far)}"
  x = each(3..8)
  expect rules_out_after(booklet, "a at {far},{far}\nb at {x * far},{far}") == (x != 3)
}

test "a trial of a ring's holes that's cut short rules nothing out" {
  puzzle = puzzle_of("{frame}\n{copies(4, "d", rectangle(2, 1))}picture p {rectangle(6, 4)}")
  expect rules_out(puzzle, []) and not rules_out(puzzle, [], allowance: each(0, 1, 2))

  count = max_depth + 1
  long = "piece long {rectangle(count + 3, 3)}{hole(1, 1, count + 1, 1)}"
  expect not rules_out_after(
    "{long}\n{copies(count, "d", rectangle(1, 1))}picture p 0,0 1,0 0,1",
    "",
  )
}

test "a long search with a ring loses no solution" {
  // The dot is in the ring, and the dominoes are in the rest of the rectangle.
  set_time_limit(120s)
  dominoes = copies(13, "d", rectangle(2, 1))
  var expected = 0
  for x in 0..5 {
    for y in 0..3 {
      expected += searches.count("{dominoes}picture p {rectangle(7, 5)}{hole(x, y, 3, 3)}")
    }
  }

  outcome = searches.outcome_of("{dominoes}{ring}\n{dot}\npicture p {rectangle(7, 5)}")
  expect outcome.found == expected and outcome.steps > 3000
}
