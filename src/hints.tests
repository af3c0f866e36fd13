import random
import ./arrangement
import ./brute_force
import ./grid { Point, Pose }
import ./samples { puzzle_of, rectangle, tangram }

fn advice_after(placed: Str, max_steps: Int? = none) -> Advice {
  puzzle = puzzle_of("flips yes\n{tangram}\npicture square {rectangle(4, 4)}")
  advise(puzzle, arrangement.parse(puzzle, placed) catch e { panic("{e.message}") }, max_steps)
}

test "a broken rule comes before any hint" {
  expect advice_after("large1 at 0,0\nlarge2 at 0,0") is :mend([:overlap(_, _)])
  expect advice_after("large1 at 1,0") is :mend([:outside(_, _)])
}

test "a dead end says how many pieces can stay" {
  expect advice_after("large1 at 0,0\nlarge2 turn 180 at 0,2") is :dead_end(some(1))
  expect advice_after("large1 at 0,1\nsmall1 at 0,0") is :dead_end(some(0))
}

test "a stopped search doesn't blame the player" {
  expect advice_after("large1 at 0,0", max_steps: 1) is :no_solution(outcome)
    and outcome.verdict() == :undecided
  expect advice_after("large1 at 0,1", max_steps: 1) is :dead_end(none)
}

test "following the hints solves any puzzle that can be solved" (seed: u32) {
  sample = brute_force.sample(seed)
  puzzle = puzzle_of(sample.booklet)
  if brute_force.partitions(sample.pieces, sample.silhouette, sample.allows_flips).is_empty() {
    expect advise(puzzle, [], none) is :no_solution(outcome) and outcome.verdict() == :impossible
    return
  }

  var placed = List<Placement>()
  for _ in puzzle.pieces {
    :place(corner, next) = advise(puzzle, placed, none) else panic("there's no hint")
    expect puzzle.edges_of(next).any(edge => Spot.at(edge.from) == corner)
    placed.push(next)
  }

  expect advise(puzzle, placed, none) is :solved
}

test "advice on a player's own moves agrees with brute force" (seed: u32) {
  sample = brute_force.sample(seed)
  puzzle = puzzle_of(sample.booklet)
  var rng = random.new(seed), placed = List<Placement>()
  for _ in 0..200 {
    at = Point { x: rng.between(-2, 3), y: rng.between(-2, 3) }
    pose = grid.poses(true)[rng.below(8)]
    tried = Placement { piece: rng.below(puzzle.pieces.size), pose, at }
    if placed.size < 2
        and faults.find(puzzle, copy placed + [tried]).all(each => each.is_only_unfinished()) {
      placed.push(tried)
    }
  }

  all = brute_force.partitions(sample.pieces, sample.silhouette, sample.allows_flips).keys()
  match advise(puzzle, placed, none) {
    :solved => expect placed.size == puzzle.pieces.size
    :place(_, next) => expect can_finish(puzzle, copy placed + [next], all)
    :dead_end(some(keep)) => expect can_finish(puzzle, placed[..keep], all)
      and not can_finish(puzzle, placed[..keep + 1], all)
    :no_solution(_) => expect all.is_empty()
    :mend(_) | :dead_end(none) => panic("the moves were legal, and there was no limit")
  }
}

fn can_finish(puzzle: Puzzle, placed: [Placement], all: [brute_force.Partition]) -> Bool {
  covered = placed.map(each => brute_force.cells_of(puzzle.edges_of(each)))
  all.any(partition => covered.all(cells => partition.has(cells)))
}
