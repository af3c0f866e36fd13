// The shape of a piece or a silhouette: an outline, perhaps with holes and further parts.
import ./grid { Edge, Frame, Point, Pose }
import ./overlay { overlay }
import ./region { Region }

pub type ShapeError =
  | too_few_corners
  | off_the_grid(Point, Point)
  | crosses_itself
  | no_area
  | hole_sticks_out
  | part_overlaps

pub fn ShapeError.message(self) -> Text {
  match self {
    :too_few_corners => "an outline needs at least three corners"
    :off_the_grid(from, to) => "the edge from {from} to {to} is neither straight nor diagonal"
    :crosses_itself => "the outline crosses itself"
    :no_area => "the shape has no area"
    :hole_sticks_out => "the hole isn't all inside the shape"
    :part_overlaps => "the part overlaps the rest of the shape"
  }
}

// The edges wind clockwise once around each spot in the region, and not at all around any other.
pub type Shape {
  pub readonly edges: List<Edge>,
  pub readonly region: Region,
  pub readonly frame: Frame,
}

// The corners may go around in either direction.
pub fn Shape.new(corners: [Point]) -> Shape {
  if corners.size < 3 { fail ShapeError.too_few_corners }
  var edges = List<Edge>()
  for at, from in corners {
    to = corners[(at + 1) % corners.size]
    if not grid.is_straight_or_diagonal(from, to) { fail ShapeError.off_the_grid(from, to) }
    edges.push(Edge { from, to })
  }

  is_counterclockwise = overlay([edges]).any(patch => patch.covers[0].depth < 0)
  shape_within(if is_counterclockwise { grid.reversed(edges) } else { edges }, :crosses_itself)
}

pub fn Shape.with_hole(take self, hole: Shape) -> Shape {
  shape_within(@edges + grid.reversed(hole.edges), :hole_sticks_out)
}

pub fn Shape.with_part(take self, other: Shape) -> Shape {
  shape_within(@edges + other.edges, :part_overlaps)
}

// Fails with `otherwise` if the edges wind around some place twice, or the wrong way.
fn shape_within(take edges: List<Edge>, otherwise: ShapeError) -> Shape {
  patches = overlay([edges])
  if patches.is_empty() { fail ShapeError.no_area }
  if patches.any(patch => patch.covers[0].depth != 1) { fail otherwise }

  inside = Region { trapezoids: patches.flat_map(patch => patch.region.trapezoids) }
  Shape { edges, region: inside, frame: region.frame_around(inside.vertices()) }
}

// Parts that only meet at a point aren't joined, as wood couldn't be cut that way.
pub fn Shape.is_joined(self) -> Bool { overlay([@edges]).size == 1 }

// Returns its edges in this pose, with the top left corner of its frame at `at`.
pub fn Shape.placed(self, pose: Pose, at: Point) -> List<Edge> {
  // The piece moves as a whole.
  claim result.size == @edges.size
  claim every index, edge in @edges {
    result[index] == edge.moved(pose, at.minus(@frame.posed(pose).top_left))
  }

  shift = at.minus(@frame.posed(pose).top_left)
  @edges.map(edge => edge.moved(pose, shift))
}
