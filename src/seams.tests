import ./boundary
import ./model
import ./random_puzzles
import ./region { Spot }
import ./samples { puzzle_of }
import ./searches { parts_of_solutions }

test "an outline is as long as the triangles' sides that have a cell on just one side" (seed: u32) {
  sample = random_puzzles.sample(seed)
  var across = 0, aslant = 0
  for (x, y) in sample.silhouette {
    for other in model.neighbors(Spot { x, y }) {
      if sample.silhouette.has((other.x, other.y)) { continue }
      if other.x == x or other.y == y { across += 4 } else { aslant += 4 }
    }
  }

  corners = boundary.corners(puzzle_of(sample.booklet).picture.shape.region)
  expect length(corners, straight) == across and length(corners, slanted) == aslant
}

test "no part of a solution has an unmatched edge" (seed: u32, down: u8) {
  puzzle = puzzle_of(random_puzzles.sample(seed).booklet)
  for placed in parts_of_solutions(puzzle, down, most: 10) {
    expect not has_unmatched_edge(Position.new(puzzle, placed))
  }
}

test "only the pieces that are left can match an edge" {
  // Each half that's used up goes in a part of its own, above the triangle.
  used = each(0..3)
  parts = List.filled_by(used, at => "\npart {at},-2 {at + 1},-2 {at},-1").join("")
  pieces = "piece dot 0,0 1,0 1,1 0,1\npiece a b 0,0 1,0 0,1"
  puzzle = puzzle_of("{pieces}\npicture p 0,0 2,0 0,2{parts}")
  var position = Position.new(puzzle, [])
  for _ in 0..used { _ = position.make(position.moves()[0]) }

  expect position.left == [1, 2 - used] and position.board.corners.size == 3
  expect has_unmatched_edge(position) == (used > 0)
}
