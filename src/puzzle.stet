// A set of pieces, a picture to build from them, and the places where pieces are put.
import ./grid { Edge, Point, Pose }
import ./region { Area }
import ./shape { Shape }

// A piece that's face up is never flipped, even if flips are allowed.
pub data Piece { name: Text, shape: Shape, is_face_up: Bool = false }

pub data Picture { name: Text, shape: Shape }
pub data Puzzle { pieces: List<Piece>, allows_flips: Bool, picture: Picture }

// `piece` is an index into the puzzle's pieces. `at` is where the top left corner of its frame
// goes, once it's in its pose.
pub data Placement { piece: Size, pose: Pose, at: Point }

pub fn Puzzle.edges_of(self, placement: Placement) -> List<Edge> {
  @pieces[placement.piece].shape.placed(placement.pose, placement.at)
}

// Returns the edges around what's still to be filled. The pieces that are `placed` have to be
// inside the silhouette, and not overlap.
pub fn Puzzle.free_outline(self, placed: [Placement]) -> List<Edge> {
  @picture.shape.edges + grid.reversed(placed.flat_map(each => @edges_of(each)))
}

pub fn Puzzle.area_of_pieces(self) -> Area {
  var square_spots: i128 = 0
  for piece in @pieces { square_spots += piece.shape.region.area().square_spots }
  Area { square_spots }
}

pub fn Puzzle.may_flip(self, piece: Size) -> Bool {
  @allows_flips and not @pieces[piece].is_face_up
}

pub fn Puzzle.permits(self, placement: Placement) -> Bool {
  not placement.pose.is_flipped or @may_flip(placement.piece)
}

// Returns how many times each piece is placed.
pub fn Puzzle.times_used(self, placements: [Placement]) -> List<Int> {
  claim result.size == @pieces.size
  claim every piece, times in result { times == placements.count(each => each.piece == piece) }

  var used = List.filled(@pieces.size, 0)
  for placement in placements { used[placement.piece] += 1 }
  used
}

pub fn Puzzle.unused_pieces(self, placements: [Placement]) -> List<Size> {
  var unused = List<Size>()
  for piece, times in @times_used(placements) {
    if times == 0 { unused.push(piece) }
  }

  unused
}
