// The pieces as the search sees them. Identical ones are one kind, and poses that look the same are
// one stamp, so the search never tries the same thing twice.
//
// A face-up piece has only half the stamps of a twin that can be flipped, unless it's its own
// mirror image. The two are then different kinds, which share those stamps.
import ./boundary { Corner }
import ./grid { Point, Pose }
import ./octagon { Octagon }
import ./overlay
import ./puzzle { Placement, Puzzle }
import ./region { Region, Spot }

const origin = Point { x: 0, y: 0 }

// A shape in one pose. A piece's has the top left corner of its frame at the origin.
pub data Stamp { corners: List<Corner>, parts: List<Octagon>, hull: Octagon }

// One of a stamp's convex angles, which could go in a corner that's at least as wide.
//
// It isn't used while a piece of the face-up kind `yields_to` is left, as that would only swap the
// two. No solution is lost, since the twin that's saved can go wherever the face-up one could.
pub data Tip { stamp: Size, kind: Size, yields_to: Size?, spot: Spot, width: Int }

pub data Move { stamp: Size, kind: Size, shift: Spot }

// Identical pieces may be drawn differently, so each has its own pose for each of the kind's
// stamps.
data Member { piece: Size, poses: Map<Size, Pose> }

pub type Stock {
  kinds: List<List<Member>> = [],
  pub readonly stamps: List<Stamp> = [],
  // The tips whose angle starts in each direction. Large pieces are first, being harder to place.
  pub readonly tips: List<List<Tip>> = List.filled(8, List<Tip>()),
}

// `pieces` are indexes into the puzzle's.
pub fn Stock.new(puzzle: Puzzle, pieces: [Size]) -> Stock {
  var stock = Stock {}, stamp_with = Map<List<Corner>, Size>(), kind_with = Map<List<Size>, Size>()
  for piece in pieces.sorted_by(each => -puzzle.pieces[each].shape.region.area().square_spots) {
    var poses = Map<Size, Pose>()
    for pose in grid.poses(puzzle.may_flip(piece)) {
      stamp = stamp_of(overlay.enclosed(puzzle.edges_of(Placement { piece, pose, at: origin })))
      index = stamp_with.get_or_insert(stamp.corners, stock.stamps.size)
      if index == stock.stamps.size { stock.stamps.push(stamp) }
      if not poses.has(index) { poses[index] = pose }
    }

    kind = kind_with.get_or_insert(poses.keys().sorted(), stock.kinds.size)
    if kind == stock.kinds.size { stock.kinds.push([]) }
    stock.kinds[kind].push(Member { piece, poses })
  }

  // Of two kinds that share a stamp, the face-up one has fewer stamps.
  var owners = List.filled(stock.stamps.size, List<Size>())
  for stamps in kind_with.keys().sorted_by(each => each.size) {
    for stamp in stamps { owners[stamp].push(kind_with[stamps]) }
  }

  for stamp, kinds in owners {
    for rank, kind in kinds { stock.add_tips(stamp, kind, yields_to: kinds.get(rank - 1)) }
  }

  stock
}

// Adds a kind that has one stamp and no pieces, for an area that can be shifted but not turned.
pub fn Stock.add_fixed(edit self, area: Region) {
  @stamps.push(stamp_of(area))
  @kinds.push([])
  @add_tips(@stamps.size - 1, @kinds.size - 1, yields_to: none)
}

fn stamp_of(area: Region) -> Stamp {
  corners = boundary.corners(area)
  hull = Octagon.around(corners.map(corner => corner.spot))
  Stamp { corners, parts: boundary.octagons(area), hull }
}

fn Stock.add_tips(edit self, stamp: Size, kind: Size, yields_to: Size?) {
  for Corner { spot, sectors } in @stamps[stamp].corners {
    for angle in sectors.angles() {
      if not angle.is_convex() { continue }
      @tips[angle.start].push(Tip { stamp, kind, yields_to, spot, width: angle.width })
    }
  }
}

// Returns how many pieces there are of each kind.
pub fn Stock.counts(self) -> List<Int> { @kinds.map(members => members.size) }

pub fn Stock.stamps_of(self, kind: Size) -> List<Size> { @kinds[kind][0].poses.keys() }

// Returns a placement that puts one of the kind's pieces just where the stamp is.
pub fn Stock.placement(self, kind: Size, stamp: Size) -> Placement {
  @kinds[kind][0].placement(stamp, origin)
}

fn Member.placement(self, stamp: Size, at: Point) -> Placement {
  pose = @poses.get(stamp) else panic("a kind's pieces all have its stamps")
  Placement { piece: @piece, pose, at }
}

// Gives each move to the next piece of its kind.
pub fn Stock.placements(self, moves: [Move]) -> List<Placement> {
  var used = List.filled(@kinds.size, 0)
  moves.map(move => {
    member = @kinds[move.kind][used[move.kind]]
    used[move.kind] += 1
    member.placement(move.stamp, move.shift.point())
  })
}
