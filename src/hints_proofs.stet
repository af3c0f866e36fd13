// The lemmas behind the claim on which pieces stay at a dead end.
part of hints

proof fn all_stay(placed: [Placement], stays: [Bool]) {
  require stays.size <= placed.size, every each in stays { each }

  claim staying(placed, stays) == placed[..stays.size]

  if not stays.is_empty() { all_stay(placed, stays[..stays.size - 1]) }
}

// It's right to keep all the pieces before the first wrong one, and to take that one back.
proof fn starts_right(puzzle: Puzzle, placed: [Placement], stays: [Bool], max_steps: Int?) {
  require stays.size < placed.size <= Size.max_items()
  require every each in stays { each }
  require verdict_from(puzzle, placed[..stays.size + 1], max_steps) == :impossible

  claim staying(placed, stays + [false]) == placed[..stays.size]
  claim all_must_go(puzzle, placed, stays + [false], max_steps)

  all_stay(placed, stays)
}

// Judging one more piece changes nothing about the earlier ones.
proof fn judges_next(
  puzzle: Puzzle,
  placed: [Placement],
  stays: [Bool],
  does_stay: Bool,
  max_steps: Int?,
) {
  require stays.size < placed.size <= Size.max_items()
  require all_must_go(puzzle, placed, stays, max_steps)
  require does_stay or must_go(puzzle, placed, stays, max_steps)

  claim all_must_go(puzzle, placed, stays + [does_stay], max_steps)
  claim staying(placed, stays + [does_stay])
    == if does_stay {
      staying(placed, stays) + [placed[stays.size]]
    } else {
      staying(placed, stays)
    }

  // Each piece is judged by just the part of the list before it, and those parts are as they were.
  prove every at in 0..=stays.size { (stays + [does_stay])[..at] == stays[..at] }
}
