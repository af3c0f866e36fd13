// Shapes as the brute force and the random puzzles see them. Each is a sorted list of the triangles
// that it covers, and a triangle is named by the x and y of a spot inside it.
import ./grid { Edge, Pose }
import ./model
import ./puzzle { Placement }

pub type Cells = List<(Int, Int)>

pub fn cells_of(edges: [Edge]) -> Cells {
  model.triangles(-12, 16)
    .filter(spot => model.winding(edges, spot) != 0)
    .map(spot => (spot.x, spot.y))
    .sorted()
}

// Flips the cells from left to right, and turns them clockwise around 0,0.
pub fn posed(cells: Cells, pose: Pose) -> Cells {
  var moved = cells.map(((x, y)) => (if pose.is_flipped { -x } else { x }, y))
  for _ in 0..pose.turn.degrees by 90 { moved = moved.map(((x, y)) => (-y, x)) }
  moved.sorted()
}

pub fn shifted(cells: Cells, right: Int, down: Int) -> Cells {
  cells.map(((x, y)) => (x + right, y + down))
}

// Puts the piece in its pose, and shifts its leftmost and its topmost square to `at`.
pub fn placed(piece: Cells, placement: Placement) -> Cells {
  cells = posed(piece, placement.pose)
  left = cells.map(cell => cell.0.floor_div(4)).min() else panic("a piece has area")
  top = cells.map(cell => cell.1.floor_div(4)).min() else panic("a piece has area")
  shifted(cells, 4 * (placement.at.x - left), 4 * (placement.at.y - top))
}

// Returns every way to put a piece so that it covers `target`. It doesn't go through the program's
// list of poses, so it can't miss one that the search misses.
pub fn positions(piece: Cells, allows_flips: Bool, target: (Int, Int)) -> List<Cells> {
  var found = List<Cells>()
  for mirror in if allows_flips { [1, -1] } else { [1, 1] } {
    var turned = piece.map(((x, y)) => (x * mirror, y))
    for _ in 0..4 {
      turned = turned.map(((x, y)) => (y, -x))
      for (from_x, from_y) in turned {
        (right, down) = (target.0 - from_x, target.1 - from_y)
        if right % 4 != 0 or down % 4 != 0 { continue }
        found.push_unique(turned.map(((x, y)) => (x + right, y + down)).sorted())
      }
    }
  }

  found
}

// Returns the shape as it's typed in a booklet.
pub fn typed(cells: Cells) -> Text { halves(cells).join("\npart ") }

// Returns the corners of half squares that together cover the cells.
fn halves(cells: Cells) -> List<Text> {
  var left = Set.of(cells), found = List<Text>()
  for (x, y) in cells.map(((x, y)) => (x.floor_div(4), y.floor_div(4))) {
    for (right, down) in [(0, 0), (1, 1), (1, 0), (0, 1)] {
      pair = [(4 * x + 2, 4 * y + 1 + 2 * down), (4 * x + 1 + 2 * right, 4 * y + 2)]
      if not pair.all(cell => left.has(cell)) { continue }
      left.retain(cell => not pair.has(cell))
      found.push("{x},{y + down} {x + 1},{y + down} {x + right},{y + 1 - down}")
    }
  }

  found
}
