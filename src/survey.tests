import ./brute_force { Sample }
import ./random_puzzles
import ./samples { puzzle_of }

fn remark_by_brute_force(sample: Sample) -> Remark? {
  with_flips = sample.partitions(true)
  without = sample.partitions(false)
  if with_flips.is_empty() or not without.is_empty() { return none }
  if sample.allows_flips { :needs_a_flip } else { :flip_would_solve }
}

fn examine_sample(seed: Int, wanted: Int? = none, max_steps: Int? = none) -> Finding {
  examine(puzzle_of(random_puzzles.sample(seed).booklet), wanted, max_steps)
}

test "the remark on flips is what brute force finds" (seed: u32) {
  expect examine_sample(seed).remark == remark_by_brute_force(random_puzzles.sample(seed))
}

test "with face-up pieces, the remark on flips is about flipping the others" (seed: u32) {
  sample = random_puzzles.marked_sample(seed)
  expect examine(puzzle_of(sample.booklet), none, none).remark == remark_by_brute_force(sample)
}

test "the random puzzles include both remarks on flips" {
  remarks = List.filled_by(60, seed => remark_by_brute_force(random_puzzles.sample(seed)))
  expect remarks == List.filled_by(60, seed => examine_sample(seed).remark)
  expect remarks.has(:needs_a_flip) and remarks.has(:flip_would_solve)
}

test "a limit can withhold an answer, but doesn't change it" (seed: u32, wanted: u8, steps: u8) {
  whole = examine_sample(seed)
  limited = examine_sample(seed, Int(wanted) % 3 + 1, Int(steps) % (whole.outcome.steps + 3))
  if limited.outcome.ending == :finished { expect limited.outcome == whole.outcome }
  if limited.is_unique() { expect whole.is_unique() }
  if limited.first is not none { expect limited.first == whole.first }
  if limited.remark is :needs_a_flip | :flip_would_solve or not limited.was_stopped() {
    expect limited.remark == whole.remark
  }
}
