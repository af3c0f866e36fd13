// A slow and obvious solver, to compare the search with.
import ./cell_shapes { Cells, placed, posed, positions, shifted }
import ./grid { Pose }
import ./puzzle { Placement }

// The triangles that each piece covers, with nothing to say which piece is which.
pub type Partition = List<Cells>

// A puzzle, as a booklet for the program and as cells for this solver.
pub data Sample {
  booklet: Text,
  pieces: List<Cells>,
  silhouette: Cells,
  allows_flips: Bool,
  face_up: List<Int> = [],
}

// Returns every way to fill the silhouette under this rule on flips.
pub fn Sample.partitions(self, allows_flips: Bool) -> Set<Partition> {
  pieces = List.filled_by(@pieces.size, at => (@pieces[at], allows_flips and not @face_up.has(at)))
  fillings(pieces, @silhouette)
}

// Returns whether the moves break no rule, and the other pieces can fill what's left.
pub fn Sample.can_finish(self, moves: [Placement]) -> Bool {
  var rest = List<(Cells, Bool)>(), free = copy @silhouette
  for at, piece in @pieces {
    may_flip = @allows_flips and not @face_up.has(at)
    match moves.filter(move => move.piece == at) {
      [] => rest.push((piece, may_flip))
      [move] if may_flip or not move.pose.is_flipped => {
        cells = placed(piece, move)
        if not cells.all(cell => free.has(cell)) { return false }
        free.retain(cell => not cells.has(cell))
      }
      else => return false
    }
  }

  not fillings(rest, free).is_empty()
}

// Each piece comes with whether it may be flipped. The set drops the ways that only swap identical
// pieces.
fn fillings(pieces: List<(Cells, Bool)>, free: Cells) -> Set<Partition> {
  var found = Set<Partition>()
  if pieces.is_empty() and free.is_empty() { found.add([]) }
  target = free.first() else return found
  for at, (piece, may_flip) in pieces {
    var others = copy pieces
    _ = others.remove(at)
    for cells in positions(piece, may_flip, target) {
      if not cells.all(cell => free.has(cell)) { continue }
      for rest in fillings(others, free.filter(cell => not cells.has(cell))) {
        found.add((rest + [cells]).sorted())
      }
    }
  }

  found
}

// Returns where some of a silhouette's cells go, if the whole is put in a pose and its first cell
// is shifted back to where the first was.
fn image(cells: Cells, silhouette: Cells, pose: Pose) -> Cells {
  (x, y) = posed(silhouette, pose)[0]
  shifted(posed(cells, pose), silhouette[0].0 - x, silhouette[0].1 - y)
}

// Returns the poses that take the silhouette onto itself.
pub fn symmetries(silhouette: Cells) -> List<Pose> {
  grid.poses(true).filter(pose => image(silhouette, silhouette, pose) == silhouette)
}

// Returns whether a symmetry of the silhouette takes the one partition to the other.
pub fn are_alike(silhouette: Cells, one: Partition, other: Partition) -> Bool {
  symmetries(silhouette).any(pose => {
    one.map(cells => image(cells, silhouette, pose)).sorted() == other
  })
}
