import ./brute_force
import ./model { Small }
import ./samples { puzzle_of }

test "a placement puts a piece just where README.md says" (
  seed: u32,
  pose: Pose,
  x: Small,
  y: Small,
) {
  sample = brute_force.sample(seed)
  puzzle = puzzle_of(sample.booklet)
  for piece, cells in sample.pieces {
    placement = Placement { piece, pose, at: Point { x: x - 2, y: y - 2 } }
    expect brute_force.cells_of(puzzle.edges_of(placement)) == brute_force.placed(cells, placement)
  }
}
