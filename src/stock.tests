import ./samples { mirrored_slant, puzzle_of, slant }

// Returns the size of each kind, and the number of stamps.
fn sorted_out(pieces: Str) -> (List<Int>, Int) {
  puzzle = puzzle_of("{pieces}\npicture any 0,0 1,0 0,1")
  stock = Stock.new(puzzle, puzzle.unused_pieces([]))
  (stock.counts(), stock.stamps.size)
}

test "poses that look the same are one stamp" {
  expect sorted_out("flips yes\npiece square 0,0 1,0 1,1 0,1") == ([1], 1)
  expect sorted_out("flips yes\npiece triangle 0,0 1,0 0,1") == ([1], 4)
  expect sorted_out("flips yes\npiece wedge 0,0 2,0 1,1 0,1") == ([1], 8)
}

test "identical pieces are one kind, however they're drawn" {
  expect sorted_out("""
    piece a b 0,0 2,0 1,1
    piece turned 7,7 6,8 7,9 7,8
    piece halves 0,1 1,0 1,1
      part 1,0 2,1 1,1
    """)
    == ([4], 4)
}

test "mirror images are identical only if flips are allowed" {
  pieces = "piece left {slant}\npiece right {mirrored_slant}"
  expect sorted_out("flips no\n{pieces}") == ([1, 1], 4)
  expect sorted_out("flips yes\n{pieces}") == ([2], 4)
}

test "pieces with different holes aren't identical" {
  square = "0,0 4,0 4,4 0,4"
  expect sorted_out("piece a {square}\nhole 1,1 2,1 1,2\npiece b {square}\nhole 1,1 2,1 2,2").0
    == [1, 1]
}
