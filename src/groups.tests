// These try the groups through the search, which is what fills them.
import ./brute_force { Partition, Sample }
import ./random_puzzles
import ./samples { copies, mirrored_slant, puzzle_of, rectangle, slant, tangram_square }
import ./search { Limits, Outcome }
import ./searches { count_distinct, partition_of }

test "the tangram makes its square in one way, with or without flips" {
  expect count_distinct("flips yes\n{tangram_square}") == (1, 8)
  expect count_distinct("flips no\n{tangram_square}") == (1, 4)
}

test "dominoes have their published counts, though some solutions are symmetrical" {
  expect count_distinct("{copies(8, "d", rectangle(2, 1))}picture p {rectangle(4, 4)}") == (9, 36)
  expect count_distinct("{copies(18, "d", rectangle(2, 1))}picture p {rectangle(6, 6)}")
    == (930, 6728)
}

test "mirror images are alike without flips, even if that swaps two pieces" {
  // The dot is at either end, and the roof between the slants points up or down.
  slants = "piece left {slant}\npiece right {mirrored_slant}"
  others = "piece dot {rectangle(1, 1)}\npiece roof 0,0 2,0 1,1\npiece a b 0,0 1,0 0,1"
  expect count_distinct("{slants}\n{others}\npicture p {rectangle(5, 1)}") == (1, 4)
}

test "turning just one part of a solution doesn't make it alike" {
  // The two squares are cut the same way, or opposite ways.
  halves = copies(4, "half", "0,0 1,0 0,1")
  expect count_distinct("{halves}picture p {rectangle(1, 1)}\npart 2,0 3,0 3,1 2,1") == (2, 4)
  expect count_distinct("{halves}picture p {rectangle(1, 1)}\npart 2,1 3,1 3,2 2,2") == (3, 4)
}

test "solutions are alike however their identical pieces are typed" {
  pieces = "piece plain 0,0 1,0 0,1\npiece spurred 5,5 6,5 9,5 6,5 6,6"
  expect count_distinct("{pieces}\npicture p {rectangle(1, 1)}") == (1, 2)
}

fn partitions(sample: Sample, limits: Limits) -> (List<Partition>, Outcome) {
  (found, outcome) = searches.solutions(puzzle_of(sample.booklet), [], limits)
  (found.map(solution => partition_of(solution)), outcome)
}

fn firsts_of(sample: Sample, all: [Partition]) -> List<Partition> {
  var firsts = List<Partition>()
  for at, each in all {
    if not all[..at].any(earlier => brute_force.are_alike(sample.silhouette, earlier, each)) {
      firsts.push(each)
    }
  }

  firsts
}

fn either_sample(seed: Int) -> Sample {
  if seed % 4 == 0 { random_puzzles.sample(seed) } else { random_puzzles.symmetrical_sample(seed) }
}

// Returns the number of distinct solutions, and the number in all.
fn compare_with_brute_force(sample: Sample) -> (Int, Int) {
  (all, plain) = partitions(sample, Limits {})
  (distinct, outcome) = partitions(sample, Limits { is_distinct: true })
  for each in all {
    expect distinct.count(kept => brute_force.are_alike(sample.silhouette, each, kept)) == 1
  }

  expect distinct == firsts_of(sample, all)
  expect outcome.counted == distinct.size and outcome.found == all.size
  expect outcome.steps == plain.steps and outcome.ending == :finished
  (distinct.size, all.size)
}

test "every solution is alike to just one that's distinct, the first of its group" (seed: u32) {
  _ = compare_with_brute_force(either_sample(seed))
}

test "a group has just one distinct solution, even if a face-up piece rules out part of it" (
  seed: u32,
) {
  _ = compare_with_brute_force(random_puzzles.marked(random_puzzles.symmetrical_sample(seed), seed))
}

test "the random puzzles include some whose distinct count can't be found by dividing" {
  counts = List.filled_by(60, seed => compare_with_brute_force(either_sample(seed)))
  expect counts.count(((distinct, all)) => distinct > 0 and all % distinct != 0) >= 5
}

test "a limit only cuts the distinct solutions short" (seed: u32, limit: u8) {
  sample = either_sample(seed)
  (distinct, whole) = partitions(sample, Limits { is_distinct: true })

  steps = Int(limit) % (whole.steps + 1)
  (early, stopped) = partitions(sample, Limits { steps, is_distinct: true })
  expect early == firsts_of(sample, partitions(sample, Limits { steps }).0)
  expect stopped.counted == early.size
  expect stopped.ending == if steps == whole.steps { :finished } else { :out_of_steps }

  wanted = Int(limit) % (distinct.size + 1) + 1
  (enough, satisfied) = partitions(sample, Limits { solutions: wanted, is_distinct: true })
  expect enough == distinct.first_items(wanted)
  if satisfied.found < whole.found { expect satisfied.ending == :found_enough }
}
