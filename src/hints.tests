import random
import ./arrangement
import ./brute_force { Sample }
import ./cell_shapes
import ./grid { Point, Pose }
import ./model { Small }
import ./random_puzzles
import ./samples { copies, placements_of, puzzle_of, rectangle, slant, tangram_square }
import ./wording

fn advice_after(placed: Str, max_steps: Int? = none) -> Advice {
  puzzle = puzzle_of("flips yes\n{tangram_square}")
  advise(puzzle, placements_of(puzzle, placed), max_steps)
}

test "a broken rule comes before any hint" {
  expect advice_after("large1 at 0,0\nlarge2 at 0,0") is :mend([:overlap(_, _)])
  expect advice_after("large1 at 1,0") is :mend([:outside(_, _)])
  expect advice_after("large1 at 0,0\nlarge1 turn 180 at 0,2") is :mend([:repeated(0, 2)])
}

test "a dead end says which pieces can stay" {
  expect advice_after("large1 at 0,0\nlarge2 turn 180 at 0,2") is :dead_end(some([true, false]))
  expect advice_after("large1 at 0,1\nsmall1 at 0,0") is :dead_end(some([false, true]))
}

test "a stopped search doesn't blame the player" {
  expect advice_after("large1 at 0,0", max_steps: 1) is :no_solution(outcome)
    and outcome.verdict() == :undecided
  expect advice_after("large1 at 0,1", max_steps: 1) is :dead_end(none)
}

test "a dead end can come after many right moves" {
  // The fourth domino shuts in the square at 0,3.
  puzzle = puzzle_of("{copies(8, "d", rectangle(2, 1))}picture p {rectangle(4, 4)}")
  moves = "d0 at 0,0\nd1 at 0,1\nd2 at 0,2\nd3 at 1,3\nd4 at 2,0"
  expect advise(puzzle, placements_of(puzzle, moves), none)
    is :dead_end(some([true, true, true, false, true]))
}

test "a piece can't take the only place that its face-up twin has" {
  pair = "{slant}\npart 1,2 2,2 1,3 0,3"
  puzzle = puzzle_of("flips yes\npiece a b {slant}\nfaceup b\npicture p {pair}")
  expect advise(puzzle, placements_of(puzzle, "a at 0,0"), none) is :dead_end(some([false]))
  expect advise(puzzle, [], none) is :place(_, next)
    and arrangement.line_for(puzzle, next) == "b at 0,0"
  expect advise(puzzle, placements_of(puzzle, "b flip at 0,2"), none) is :mend([:flipped(1)])
}

test "a piece that plugs a neck in the wrong place is soon found out" {
  // The domino leaves 99 squares on one side, and 101 on the other.
  dumbbell = "{rectangle(10, 10)}\npart 10,4 12,4 12,5 10,5\npart 12,0 22,0 22,10 12,10"
  puzzle = puzzle_of("{copies(101, "d", rectangle(2, 1))}picture p {dumbbell}")
  expect advise(puzzle, placements_of(puzzle, "d0 at 9,4"), 10_000) is :dead_end(some([false]))
}

test "a stopped search isn't taken as a reason to take back more" {
  // The small triangle can stay, but that takes more steps to find out than a fresh start does.
  moves = "small1 turn 180 at 2,3\nlarge1 at 0,1"
  expect advice_after(moves) is :dead_end(some([true, false]))
  expect advice_after("", max_steps: 15) is :place(_, _)
  expect advice_after(moves, max_steps: 15) is :dead_end(none)
}

test "which of two pieces that clash stays depends on their order" {
  expect advice_after(
    each("large1 at 0,0\nlarge2 turn 180 at 0,2", "large2 turn 180 at 0,2\nlarge1 at 0,0")
  ) is :dead_end(some([true, false]))
}

test "a dead end names no piece if the search for a later one was stopped" {
  moves = "large1 at 0,1\nsmall1 turn 180 at 2,3"
  expect advice_after(moves) is :dead_end(some([false, true]))
  expect advice_after("large1 at 0,1", max_steps: 15) is :dead_end(some([false]))
  expect advice_after(moves, max_steps: 15) is :dead_end(none)
}

test "following the hints solves any puzzle that can be solved" (seed: u32) {
  sample = random_puzzles.sample(seed)
  puzzle = puzzle_of(sample.booklet)
  if sample.partitions(sample.allows_flips).is_empty() {
    expect advise(puzzle, [], none) is :no_solution(outcome) and outcome.verdict() == :impossible
    return
  }

  var placed = List<Placement>()
  for _ in puzzle.pieces {
    :place(corner, next) = advise(puzzle, placed, none) else panic("there's no hint")
    expect puzzle.edges_of(next).any(edge => Spot.at(edge.from) == corner)
    placed.push(next)
  }

  expect advise(puzzle, placed, none) is :solved
}

// Adds up to `count` moves that break no rule, but may lead nowhere.
fn add_guesses(puzzle: Puzzle, seed: Int, count: Int, edit placed: List<Placement>) {
  var rng = random.new(seed)
  most = placed.size + count
  for _ in 0..200 {
    at = Point { x: rng.between(-2, 3), y: rng.between(-2, 3) }
    pose = grid.poses(true)[rng.below(8)]
    tried = Placement { piece: rng.below(puzzle.pieces.size), pose, at }
    if placed.size < most
        and faults.find(puzzle, copy placed + [tried]).all(each => each.is_only_unfinished()) {
      placed.push(tried)
    }
  }
}

// Returns the moves that can be finished along with the earlier ones that stay.
fn kept_by_brute_force(sample: Sample, placed: [Placement]) -> List<Placement> {
  var kept = List<Placement>()
  for move in placed {
    if sample.can_finish(copy kept + [move]) { kept.push(move) }
  }

  kept
}

// The player makes `right` moves from a solution, if there is one, and then guesses. Returns the
// advice with no limit, after trying every limit that's low enough to stop a search.
fn compare_with_brute_force(sample: Sample, seed: Int, right: Size, guesses: Int) -> Advice {
  puzzle = puzzle_of(sample.booklet)
  var placed = List<Placement>()
  if search.first(puzzle, [], none).0 is some(whole) {
    placed.extend(whole.placements.last_items(right))
  }

  add_guesses(puzzle, seed, guesses, edit placed)
  advice = advise(puzzle, placed, none)
  match advice {
    :solved => expect placed.size == puzzle.pieces.size and sample.can_finish(placed)
    :place(corner, next) => {
      expect sample.can_finish(copy placed + [next])
      expect fills_corner(sample, puzzle, placed, next, corner)
    }
    :dead_end(some(stays)) => {
      kept = kept_by_brute_force(sample, placed)
      expect stays == placed.map(move => kept.has(move))
      expect kept.size < placed.size and sample.can_finish(kept)
    }
    :no_solution(outcome) => expect not sample.can_finish([]) and outcome.verdict() == :impossible
    :mend(_) | :dead_end(none) => panic("the moves were legal, and there was no limit")
  }

  // A limit can withhold advice, but can't change it.
  var limit = 0
  loop {
    match advise(puzzle, placed, limit) {
      :no_solution(outcome) if outcome.verdict() == :undecided => expect outcome.steps == limit
      :dead_end(none) => expect not sample.can_finish(placed)
      limited => {
        expect limited == advice
        return advice
      }
    }

    limit += 1
  }
}

test "advice on a player's own moves agrees with brute force" (seed: u32) {
  set_time_limit(120s)
  _ = compare_with_brute_force(random_puzzles.sample(seed), seed, right: 0, guesses: 2)
}

test "advice after some right moves agrees with brute force" (
  seed: u32,
  right: Small,
  guesses: Small,
) {
  set_time_limit(120s)
  _ = compare_with_brute_force(random_puzzles.sample(seed), seed, right, guesses)
}

test "advice with face-up pieces agrees with brute force" (
  seed: u32,
  right: Small,
  guesses: Small,
) {
  set_time_limit(120s)
  _ = compare_with_brute_force(random_puzzles.marked_sample(seed), seed, right, guesses)
}

// The player's moves are right and wrong ones, in any order.
test "a dead end names just the pieces that can't stay with the earlier ones that do" (
  seed: u32,
  right: Small,
) {
  set_time_limit(120s)
  sample = random_puzzles.marked_sample(seed)
  puzzle = puzzle_of(sample.booklet)
  whole = search.first(puzzle, [], none).0 else return
  var placed = copy whole.placements.last_items(right), rng = random.new(seed)
  add_guesses(puzzle, seed, 3, edit placed)
  rng.shuffle(edit placed)
  :dead_end(way) = advise(puzzle, placed, none) else return

  kept = kept_by_brute_force(sample, placed)
  names = placed.filter(move => not kept.has(move)).map(move => "p{move.piece}")
  expect wording.what_to_take_back(puzzle, placed, way)
    == "Take back {names.join(", ")}, and it can be finished."
}

// Returns whether the piece covers part of an angle of what's free, and that angle is convex.
fn fills_corner(
  sample: Sample,
  puzzle: Puzzle,
  placed: [Placement],
  next: Placement,
  corner: Spot,
) -> Bool {
  taken = placed.flat_map(each => cell_shapes.cells_of(puzzle.edges_of(each)))
  own = cell_shapes.cells_of(puzzle.edges_of(next))

  // These are the eight triangles that meet there, in order.
  around = [(2, 1), (1, 2), (-1, 2), (-2, 1), (-2, -1), (-1, -2), (1, -2), (2, -1)].map(
    ((x, y)) => (corner.x + x, corner.y + y)
  )
  is_free = around.map(cell => sample.silhouette.has(cell) and not taken.has(cell))
  for start in 0..8 {
    is_first = own.has(around[start]) and not is_free[(start + 7) % 8]
    if is_first and [1, 2, 3].any(ahead => not is_free[(start + ahead) % 8]) { return true }
  }

  false
}
