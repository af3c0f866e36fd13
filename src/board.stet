// The part of a silhouette that's still to be filled, and the moves that could fill a corner of it.
import ./boundary { Corner }
import ./grid
import ./octagon { Octagon }
import ./overlay
import ./puzzle { Placement, Puzzle }
import ./region { Region, Spot }
import ./sectors { Angle }
import ./stock { Move, Stamp, Stock }

// What's free is all that's in the hull and isn't blocked.
pub type Board {
  hull: Octagon,
  blocked: List<Octagon>,
  // The corners of what's free, in reading order.
  pub readonly corners: List<Corner>,
}

// What it takes to lift a piece off the board again.
pub type Undo { blocked_count: Size, corners: List<Corner> }

// The pieces that are `placed` have to be inside the silhouette, and not overlap.
pub fn Board.new(puzzle: Puzzle, placed: [Placement]) -> Board {
  silhouette = puzzle.picture.shape
  free = puzzle.free_outline(placed)
  walls = overlay.enclosed(silhouette.frame.edges() + grid.reversed(free))
  hull = Octagon.around(silhouette.region.vertices())
  Board {
    hull,
    blocked: boundary.octagons(walls).filter(wall => wall.overlaps(hull)),
    corners: boundary.corners(overlay.enclosed(free)),
  }
}

// The walls have to cover all else that's in the frame around `free`.
pub fn Board.between(free: Region, walls: [Region]) -> Board {
  Board {
    hull: Octagon.around(free.vertices()),
    blocked: walls.flat_map(wall => boundary.octagons(wall)),
    corners: boundary.corners(free),
  }
}

// Returns the moves for the first corner that leaves no choice, or else the one that has the
// fewest. `left` has the count of each kind of piece.
//
// Every solution has exactly one of these moves. Some piece has to cover the first sector of a
// convex corner, and it can only do that with a convex angle that starts there too.
pub fn Board.moves(self, stock: Stock, left: [Int]) -> List<Move> {
  var fewest: List<Move>? = none
  for corner in @corners {
    for angle in corner.sectors.angles() {
      if not angle.is_convex() { continue }
      moves = @moves_into(corner.spot, angle, stock, left, fewer_than: fewest?.size) else continue
      if moves.size <= 1 { return moves }
      fewest = moves
    }
  }

  fewest else panic("whatever is free has a convex corner")
}

// Returns none as soon as it has found too many.
fn Board.moves_into(
  self,
  spot: Spot,
  angle: Angle,
  stock: Stock,
  left: [Int],
  fewer_than: Int?,
) -> List<Move>? {
  var moves = List<Move>()
  for tip in stock.tips[angle.start] {
    if left[tip.kind] == 0 or tip.width > angle.width { continue }
    shift = spot.minus(tip.spot)
    if not @has_room_for(stock.stamps[tip.stamp], shift) { continue }
    if tip.yields_to is some(twin) and left[twin] > 0 { continue }
    moves.push(Move { stamp: tip.stamp, kind: tip.kind, shift })
    if moves.size == fewer_than { return none }
  }

  moves
}

pub fn Board.has_room_for(self, stamp: Stamp, shift: Spot) -> Bool {
  hull = stamp.hull.shifted(shift)
  if not @hull.holds(hull) { return false }
  for obstacle in reverse @blocked {
    if hull.overlaps(obstacle) and stamp.parts.any(each => each.shifted(shift).overlaps(obstacle)) {
      return false
    }
  }

  true
}

// There has to be room for the piece.
pub fn Board.place(edit self, stamp: Stamp, shift: Spot) -> Undo {
  blocked_count = @blocked.size
  for each in stamp.parts { @blocked.push(each.shifted(shift)) }

  // A new corner can only be where there was one, or where the piece has one.
  var corners = List<Corner>()
  for Corner { spot, sectors } in @corners {
    free = sectors.without(octagon.sectors_covered(@blocked[blocked_count..], spot))
    if free.is_corner() { corners.push(Corner { spot, sectors: free }) }
  }

  for own in stamp.corners {
    spot = own.spot.plus(shift)
    at = corners.partition_point(corner => corner.spot.reading_order() < spot.reading_order())
    if at < corners.size and corners[at].spot == spot { continue }
    free = @hull.sectors_at(spot).without(octagon.sectors_covered(@blocked, spot))
    if free.is_corner() { corners.insert(at, Corner { spot, sectors: free }) }
  }

  Undo { blocked_count, corners: replace(edit @corners, corners) }
}

// Lifts the piece that was placed last.
pub fn Board.lift(edit self, take undo: Undo) {
  @blocked.truncate(undo.blocked_count)
  @corners = take undo.corners
}
