// The shape of a piece or a silhouette: an outline, perhaps with holes and further parts.
import ./exact_cover { covers, depth }
import ./grid { Edge, Frame, Point, Pose }
import ./motion { is_closed, is_in_a_triangle, is_single, moved }
import ./overlay { enclosed, overlay }
import ./region { AnySpot, Region, Trapezoid }

pub type ShapeError =
  | too_few_corners
  | off_the_grid(Point, Point)
  | crosses_itself
  | no_area
  | hole_sticks_out
  | part_overlaps

pub fn ShapeError.message(self) -> Text {
  match self {
    :too_few_corners => "an outline needs at least three corners"
    :off_the_grid(from, to) => "the edge from {from} to {to} is neither straight nor diagonal"
    :crosses_itself => "the outline crosses itself"
    :no_area => "the shape has no area"
    :hole_sticks_out => "the hole isn't all inside the shape"
    :part_overlaps => "the part overlaps the rest of the shape"
  }
}

// A shape that's still being read. It's only checked once it's finished, as it may have thousands
// of holes.
pub type Sketch { edges: List<Edge>, region: Region }

// The corners may go around in either direction.
pub fn Sketch.new(corners: [Point]) -> Sketch {
  if corners.size < 3 { fail ShapeError.too_few_corners }
  var edges = List<Edge>()
  for at, from in corners {
    to = corners[(at + 1) % corners.size]
    if not grid.is_straight_or_diagonal(from, to) { fail ShapeError.off_the_grid(from, to) }
    edges.push(Edge { from, to })
  }

  is_counterclockwise = overlay([edges]).any(patch => patch.covers[0].depth < 0)
  sketch_within(if is_counterclockwise { grid.reversed(edges) } else { edges }, :crosses_itself)
}

pub fn Sketch.with_hole(take self, hole: Sketch) -> Sketch {
  sketch_within(@edges + grid.reversed(hole.edges), :hole_sticks_out)
}

pub fn Sketch.with_part(take self, other: Sketch) -> Sketch {
  sketch_within(@edges + other.edges, :part_overlaps)
}

// Fails with `otherwise` if the edges wind around some place twice, or the wrong way.
fn sketch_within(take edges: List<Edge>, otherwise: ShapeError) -> Sketch {
  patches = overlay([edges])
  if patches.is_empty() { fail ShapeError.no_area }
  if patches.any(patch => patch.covers[0].depth != 1) { fail otherwise }

  Sketch {
    edges,
    region: Region { trapezoids: patches.flat_map(patch => patch.region.trapezoids) },
  }
}

pub type Shape {
  pub readonly edges: List<Edge>,
  pub readonly region: Region,
  pub readonly frame: Frame,
}
  // The edges wind clockwise once around each spot in the region, and not at all around any other.
  claim every spot: AnySpot { depth(@edges, spot) == Int(covers(@region, spot)) }
  claim is_closed(@edges)

// The overlay isn't proved, so its answer goes through a check that is.
pub fn Sketch.finish(take self) -> Shape {
  frame = region.frame_around(@region.vertices())
  rest = enclosed(frame.edges() + grid.reversed(@edges))
  if not exact_cover.winds_once(@edges, @region, rest, Trapezoid.of(frame)) {
    panic("a sketch winds once around its region")
  }

  if not form_loops(@edges) { panic("a sketch is made of whole outlines") }
  Shape { edges: @edges, region: @region, frame }
}

fn form_loops(edges: [Edge]) -> Bool {
  claim if result { is_closed(edges) }

  edges.map(edge => edge.from).sorted() == edges.map(edge => edge.to).sorted()
}

// Parts that only meet at a point aren't joined, as wood couldn't be cut that way.
pub fn Shape.is_joined(self) -> Bool { overlay([@edges]).size == 1 }

// Returns its edges in this pose, with the top left corner of its frame at `at`.
pub fn Shape.placed(self, pose: Pose, at: Point) -> List<Edge> {
  // The piece moves as a whole.
  claim result.size == @edges.size
  claim every index, edge in @edges {
    result[index] == edge.moved(pose, at.minus(@frame.posed(pose).top_left))
  }

  // It covers just the spots that its own are moved to, and none of them twice.
  claim is_single(result)
  claim every spot: AnySpot {
    if is_in_a_triangle(spot) {
      depth(result, moved(spot, pose, at.minus(@frame.posed(pose).top_left)))
        == Int(covers(@region, spot))
    }
  }

  shift = at.minus(@frame.posed(pose).top_left)
  edges = @edges.map(edge => edge.moved(pose, shift))
  proof motion.stays_single(@edges, edges, pose, shift)
  prove every spot: AnySpot {
    if is_in_a_triangle(spot) {
      depth(edges, moved(spot, pose, shift)) == depth(@edges, spot)
    }
  } by {
    motion.depth_moves(@edges, edges, pose, shift, spot)
  }

  edges
}
