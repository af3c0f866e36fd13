// Shows that an outline takes what's inside it along when it's moved. This is all proof code.
//
// Depth is counted by looking left from a spot. Turning a piece is like looking another way, which
// changes an edge's count only by whether each of its ends lies between the two ways of looking.
// Every end of an edge is the start of another, so those changes cancel out.
import ./exact_cover { crossing, depth }
import ./grid { Edge, Point, Pose }
import ./region { AnySpot }

pub spec fn is_closed(edges: [Edge]) -> Bool {
  is_permutation(edges.map(edge => edge.from), edges.map(edge => edge.to))
}

// Any other spot is on a line that an edge could follow, so it's on neither side.
pub spec fn is_in_a_triangle(spot: AnySpot) -> Bool {
  (spot.x.floor_mod(4), spot.y.floor_mod(4)) is (2, 1) | (1, 2) | (3, 2) | (2, 3)
}

spec fn spot_at(point: Point) -> AnySpot { AnySpot { x: 4 * point.x, y: 4 * point.y } }

// A flip from left to right, then some quarter turns clockwise, and then a shift by whole squares.
pub spec fn moved(spot: AnySpot, pose: Pose, shift: Point) -> AnySpot {
  (x, y) = (if pose.is_flipped { -spot.x } else { spot.x }, spot.y)
  (right, down) = (4 * shift.x, 4 * shift.y)
  match pose.turn {
    :upright => AnySpot { x: right + x, y: down + y }
    :quarter => AnySpot { x: right - y, y: down + x }
    :half => AnySpot { x: right - x, y: down - y }
    :three_quarters => AnySpot { x: right + y, y: down - x }
  }
}

pub spec fn edge_moves(before: Edge, after: Edge, pose: Pose, shift: Point) -> Bool {
  (from, to) = if pose.is_flipped { (before.to, before.from) } else { (before.from, before.to) }
  spot_at(after.from) == moved(spot_at(from), pose, shift)
    and spot_at(after.to) == moved(spot_at(to), pose, shift)
}

pub spec fn outline_moves(before: [Edge], after: [Edge], pose: Pose, shift: Point) -> Bool {
  after.size == before.size
    and every at in 0..before.size { edge_moves(before[at], after[at], pose, shift) }
}

// This is `crossing` with a case for each slant, which spares the prover a division.
spec fn crossing_by_slant(edge: Edge, spot: AnySpot) -> Int {
  (from, to) = (edge.from, edge.to)
  (right, down) = (spot.x - 4 * from.x, spot.y - 4 * from.y)
  is_right = if from.x == to.x {
    right >= 0
  } else if to.x - from.x == to.y - from.y {
    right >= down
  } else {
    right >= -down
  }

  if is_right { Int(4 * to.y <= spot.y) - Int(4 * from.y <= spot.y) } else { 0 }
}

proof fn crossings_agree(edge: Edge, spot: AnySpot) {
  claim crossing(edge, spot) == crossing_by_slant(edge, spot)
}

// What an edge's count gains by ending at `point`, once the pose has changed which way is left.
spec fn gain(point: Point, spot: AnySpot, pose: Pose) -> Int {
  (is_left, is_above) = (4 * point.x < spot.x, 4 * point.y < spot.y)
  match (pose.turn, pose.is_flipped) {
    (:upright, false) | (:half, true) => 0
    (:upright, true) | (:half, false) => -Int(is_above)
    (:quarter, _) => Int(is_left and not is_above)
    (:three_quarters, _) => -Int(is_left and is_above)
  }
}

proof fn crossing_moves(before: Edge, after: Edge, pose: Pose, shift: Point, spot: AnySpot) {
  require edge_moves(before, after, pose, shift), is_in_a_triangle(spot)

  claim crossing_by_slant(after, moved(spot, pose, shift))
    == crossing_by_slant(before, spot) + gain(before.to, spot, pose) - gain(before.from, spot, pose)
}

spec fn gains(points: [Point], spot: AnySpot, pose: Pose) -> Int {
  points.sum(point => gain(point, spot, pose))
}

// This holds whether or not the edges are closed.
proof fn path_moves(before: [Edge], after: [Edge], pose: Pose, shift: Point, spot: AnySpot) {
  require outline_moves(before, after, pose, shift), is_in_a_triangle(spot)

  claim depth(after, moved(spot, pose, shift))
    == depth(before, spot)
      + gains(before.map(edge => edge.to), spot, pose)
      - gains(before.map(edge => edge.from), spot, pose)

  if before.size > 0 {
    last = before.size - 1
    path_moves(before[..last], after[..last], pose, shift, spot)
    crossing_moves(before[last], after[last], pose, shift, spot)
    crossings_agree(before[last], spot)

    // The moved edge is counted by its slant too.
    crossings_agree(after[last], moved(spot, pose, shift))
  }
}

pub proof fn depth_moves(before: [Edge], after: [Edge], pose: Pose, shift: Point, spot: AnySpot) {
  require is_closed(before), outline_moves(before, after, pose, shift), is_in_a_triangle(spot)

  claim depth(after, moved(spot, pose, shift)) == depth(before, spot)

  path_moves(before, after, pose, shift, spot)

  // The starts and the ends are the same points, so their gains cancel out.
  permutation_sum(
    before.map(edge => edge.from),
    before.map(edge => edge.to),
    point => gain(point, spot, pose),
  )
}

// Returns the spot in the triangle that this one counts as part of.
spec fn triangle_of(spot: AnySpot) -> AnySpot {
  claim is_in_a_triangle(result)

  (right, down) = (spot.x.floor_mod(4), spot.y.floor_mod(4))
  (x, y) = (spot.x - right, spot.y - down)
  match (right >= down, right + down >= 4) {
    (true, false) => AnySpot { x: x + 2, y: y + 1 }
    (true, true) => AnySpot { x: x + 3, y: y + 2 }
    (false, false) => AnySpot { x: x + 1, y: y + 2 }
    (false, true) => AnySpot { x: x + 2, y: y + 3 }
  }
}

proof fn crossing_of_triangle(edge: Edge, spot: AnySpot) {
  claim crossing(edge, spot) == crossing(edge, triangle_of(spot))

  crossings_agree(edge, spot)
  crossings_agree(edge, triangle_of(spot))
  prove crossing_by_slant(edge, spot) == crossing_by_slant(edge, triangle_of(spot))
}

proof fn depth_of_triangle(edges: [Edge], spot: AnySpot) {
  claim depth(edges, spot) == depth(edges, triangle_of(spot))

  prove every edge in edges { crossing(edge, spot) == crossing(edge, triangle_of(spot)) } by {
    crossing_of_triangle(edge, spot)
  }
}

spec fn moved_back(spot: AnySpot, pose: Pose, shift: Point) -> AnySpot {
  claim moved(result, pose, shift) == spot
  claim is_in_a_triangle(result) == is_in_a_triangle(spot)

  (x, y) = (spot.x - 4 * shift.x, spot.y - 4 * shift.y)
  mirror = if pose.is_flipped { -1 } else { 1 }
  match pose.turn {
    :upright => AnySpot { x: mirror * x, y }
    :quarter => AnySpot { x: mirror * y, y: -x }
    :half => AnySpot { x: mirror * -x, y: -y }
    :three_quarters => AnySpot { x: mirror * -y, y: x }
  }
}

pub spec fn is_single(edges: [Edge]) -> Bool {
  every spot: AnySpot { 0 <= depth(edges, spot) <= 1 }
}

pub proof fn stays_single(before: [Edge], after: [Edge], pose: Pose, shift: Point) {
  require is_closed(before), outline_moves(before, after, pose, shift), is_single(before)

  claim is_single(after)

  prove every spot: AnySpot { 0 <= depth(after, spot) <= 1 } by {
    depth_of_triangle(after, spot)
    depth_moves(before, after, pose, shift, moved_back(triangle_of(spot), pose, shift))
  }
}
