import ./brute_force
import ./samples { puzzle_of }

fn remark_by_brute_force(seed: Int) -> Remark? {
  sample = brute_force.sample(seed)
  with_flips = brute_force.partitions(sample.pieces, sample.silhouette, true)
  without = brute_force.partitions(sample.pieces, sample.silhouette, false)
  if with_flips.is_empty() or not without.is_empty() { return none }
  if sample.allows_flips { :needs_a_flip } else { :flip_would_solve }
}

fn examine_sample(seed: Int, wanted: Int? = none, max_steps: Int? = none) -> Finding {
  examine(puzzle_of(brute_force.sample(seed).booklet), wanted, max_steps)
}

test "the remark on flips is what brute force finds" (seed: u32) {
  expect examine_sample(seed).remark == remark_by_brute_force(seed)
}

test "the random puzzles include both remarks" {
  remarks = List.filled_by(60, seed => remark_by_brute_force(seed))
  expect remarks == List.filled_by(60, seed => examine_sample(seed).remark)
  expect remarks.has(:needs_a_flip) and remarks.has(:flip_would_solve)
}

test "a limit can withhold an answer, but doesn't change it" (seed: u32, wanted: u8, steps: u8) {
  whole = examine_sample(seed)
  limited = examine_sample(seed, Int(wanted) % 3 + 1, Int(steps) % (whole.outcome.steps + 3))
  if limited.outcome.ending == :finished { expect limited.outcome == whole.outcome }
  if limited.is_unique() { expect whole.is_unique() }
  if limited.first is not none { expect limited.first == whole.first }
  if limited.remark is :needs_a_flip | :flip_would_solve or not limited.was_stopped() {
    expect limited.remark == whole.remark
  }
}
