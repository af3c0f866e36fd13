import ./grid { Point, Pose }
import ./samples { puzzle_of }

fn halves(flips: Str) -> Puzzle {
  puzzle_of("flips {flips}\npiece a b 0,0 1,0 0,1\npicture square 0,0 1,0 1,1 0,1")
}

fn put(piece: Size, pose: Pose, x: Int = 0) -> Placement {
  Placement { piece, pose, at: Point { x, y: 0 } }
}

const upright = Pose {}
const opposite = Pose { turn: :half }

test "two halves make a square" {
  expect Solution.of(halves("no"), [put(0, upright), put(1, opposite)]) is not none
}

test "a flip is only accepted if flips are allowed" {
  placements = [put(0, upright), put(1, Pose { is_flipped: true, turn: :quarter })]
  expect Solution.of(halves("yes"), placements) is not none
  expect Solution.of(halves("no"), placements) is none
}

test "a face-up piece can't be flipped, even if it's symmetrical, but its twin can" {
  placements = [put(0, upright), put(1, Pose { is_flipped: true, turn: :quarter })]
  expect Solution.of(halves("yes\nfaceup a"), placements) is not none
  expect Solution.of(halves("yes\nfaceup b"), placements) is none
}

test "a missing, repeated, unknown, overlapping or stray piece is refused" {
  puzzle = halves("no")
  expect Solution.of(puzzle, []) is none
  expect Solution.of(puzzle, [put(0, upright)]) is none
  expect Solution.of(puzzle, [put(0, upright), put(0, opposite)]) is none
  expect Solution.of(puzzle, [put(0, upright), put(2, opposite)]) is none
  expect Solution.of(puzzle, [put(0, upright), put(1, Pose { turn: :quarter })]) is none
  expect Solution.of(puzzle, [put(0, upright), put(1, opposite, x: 1)]) is none
}
