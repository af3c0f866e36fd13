import ./cell_shapes
import ./model { Small }
import ./random_puzzles
import ./samples { puzzle_of }

test "a placement puts a piece just where README.md says" (
  seed: u32,
  pose: Pose,
  x: Small,
  y: Small,
) {
  sample = random_puzzles.sample(seed)
  puzzle = puzzle_of(sample.booklet)
  for piece, cells in sample.pieces {
    placement = Placement { piece, pose, at: Point { x: x - 2, y: y - 2 } }
    expect cell_shapes.cells_of(puzzle.edges_of(placement)) == cell_shapes.placed(cells, placement)
  }
}
