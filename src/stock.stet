// The pieces as the search sees them. Identical ones are one kind, and poses that look the same are
// one stamp, so the search never tries the same thing twice.
import ./boundary { Corner }
import ./grid { Point, Pose }
import ./octagon { Octagon }
import ./overlay
import ./puzzle { Placement, Puzzle }
import ./region { Spot }
import ./shape { Shape }

// A kind of piece in one pose, with the top left corner of its frame at 0,0.
pub data Stamp { kind: Size, corners: List<Corner>, parts: List<Octagon>, hull: Octagon }

// One of a stamp's convex angles, which could go in a corner that's at least as wide.
pub data Tip { stamp: Size, kind: Size, spot: Spot, width: Int }

pub data Move { stamp: Size, shift: Spot }

// Identical pieces may be drawn differently, so each has its own pose for each of the kind's
// stamps.
data Member { piece: Size, poses: Map<Size, Pose> }

pub type Stock {
  kinds: List<List<Member>> = [],
  pub readonly stamps: List<Stamp> = [],
  // The tips whose angle starts in each direction. Large pieces are first, being harder to place.
  pub readonly tips: List<List<Tip>> = List.filled(8, List<Tip>()),
}

// `pieces` are indexes into the puzzle's.
pub fn Stock.new(puzzle: Puzzle, pieces: [Size]) -> Stock {
  var stock = Stock {}, stamp_with = Map<List<Corner>, Size>()
  for piece in pieces.sorted_by(each => -puzzle.pieces[each].shape.region.area().square_spots) {
    var poses = Map<Size, Pose>(), kind = stock.kinds.size
    for pose in grid.poses(puzzle.allows_flips) {
      stamp = stamp_of(puzzle.pieces[piece].shape, pose, kind)
      index = stamp_with.get_or_insert(stamp.corners, stock.stamps.size)
      if index == stock.stamps.size { stock.add(stamp) }
      kind = stock.stamps[index].kind
      if not poses.has(index) { poses[index] = pose }
    }

    if kind == stock.kinds.size { stock.kinds.push([]) }
    stock.kinds[kind].push(Member { piece, poses })
  }

  stock
}

fn stamp_of(shape: Shape, pose: Pose, kind: Size) -> Stamp {
  area = overlay.enclosed(shape.placed(pose, Point { x: 0, y: 0 }))
  corners = boundary.corners(area)
  hull = Octagon.around(corners.map(corner => corner.spot))
  Stamp { kind, corners, parts: boundary.octagons(area), hull }
}

fn Stock.add(edit self, take stamp: Stamp) {
  for Corner { spot, sectors } in stamp.corners {
    for angle in sectors.angles() {
      if not angle.is_convex() { continue }
      @tips[angle.start].push(Tip {
        stamp: @stamps.size,
        kind: stamp.kind,
        spot,
        width: angle.width,
      })
    }
  }

  @stamps.push(stamp)
}

// Returns how many pieces there are of each kind.
pub fn Stock.counts(self) -> List<Int> { @kinds.map(members => members.size) }

// Gives each move to the next piece of its kind.
pub fn Stock.placements(self, moves: [Move]) -> List<Placement> {
  var used = List.filled(@kinds.size, 0)
  moves.map(move => {
    kind = @stamps[move.stamp].kind
    member = @kinds[kind][used[kind]]
    used[kind] += 1
    pose = member.poses.get(move.stamp) else panic("a kind's pieces all have its stamps")
    Placement { piece: member.piece, pose, at: move.shift.point() }
  })
}
