// Decides whether outlines or trapezoids add up to exactly another, by looking only at their
// corners.
//
// An edge counts for the spots that are level with it and to its right. Those are the spots in an
// endless wedge that hangs from its top end, less those in one that hangs from its bottom end. So
// if every wedge that's added is also taken away, the edges add up to nothing at every spot.
import ./grid { Edge, Point }
import ./region { AnySpot, Line, Region, Spot, Trapezoid }

// What an edge adds to the depth of a spot: 1 if it passes to the left of the spot on its way up,
// and -1 on its way down.
pub spec fn crossing(edge: Edge, spot: AnySpot) -> Int {
  (from, to) = (edge.from, edge.to)
  if (4 * from.y <= spot.y) == (4 * to.y <= spot.y) { return 0 }
  x_of_edge = 4 * from.x + (spot.y - 4 * from.y) * ((to.x - from.x) / (to.y - from.y))
  if spot.x < x_of_edge { 0 } else if to.y < from.y { 1 } else { -1 }
}

// How many times the edges wind clockwise around a spot: 1 inside a shape, and 0 outside.
pub spec fn depth(edges: [Edge], spot: AnySpot) -> Int { edges.sum(edge => crossing(edge, spot)) }

// This holds `depth` to its meaning on a shape with a level, an upright and a diagonal edge.
pub proof fn depth_of_a_triangle(top: Edge, slope: Edge, side: Edge, spot: AnySpot) {
  require top.to == slope.from, slope.to == side.from, side.to == top.from
  require top.from == Point { x: 0, y: 0 }, top.to == Point { x: 3, y: 0 }
  require slope.to == Point { x: 0, y: 3 }

  claim depth([top, slope, side], spot) == Int(spot.x >= 0 and spot.y >= 0 and spot.x + spot.y < 12)
}

// The spots that are below the level `top` and to the right of a line.
data Wedge { top: Int, line: Line }

Wedge is Ordered

fn wedge(edge: Edge, tip: Point) -> Wedge { Wedge { top: Spot.at(tip).y, line: Line.along(edge) } }

spec fn is_right_of(line: Line, spot: AnySpot) -> Bool {
  spot.x >= line.x_at_zero + line.slant * spot.y
}

spec fn in_wedge(wedge: Wedge, spot: AnySpot) -> Int {
  Int(spot.y >= wedge.top and is_right_of(wedge.line, spot))
}

spec fn wedges_at(wedges: [Wedge], spot: AnySpot) -> Int {
  wedges.sum(each => in_wedge(each, spot))
}

fn add_wedges(edges: [Edge], edit added: List<Wedge>, edit removed: List<Wedge>) {
  claim every spot: AnySpot {
    wedges_at(added, spot) - wedges_at(removed, spot)
      == wedges_at(old added, spot) - wedges_at(old removed, spot) + depth(edges, spot)
  }

  for at, edge in edges {
    invariant every spot: AnySpot {
      wedges_at(added, spot) - wedges_at(removed, spot)
        == wedges_at(old added, spot) - wedges_at(old removed, spot) + depth(edges[..at], spot)
    }

    if edge.is_level() { continue }
    added.push(wedge(edge, edge.to))
    removed.push(wedge(edge, edge.from))
  }
}

pub fn adds_up(parts: [List<Edge>], whole: [Edge]) -> Bool {
  claim if result {
    every spot: AnySpot { parts.sum(edges => depth(edges, spot)) == depth(whole, spot) }
  }

  var added = List<Wedge>(), removed = List<Wedge>()
  for at, edges in parts {
    invariant every spot: AnySpot {
      wedges_at(added, spot) - wedges_at(removed, spot)
        == parts[..at].sum(each => depth(each, spot))
    }

    add_wedges(edges, edit added, edit removed)
  }

  add_wedges(whole, edit removed, edit added)
  have_same_wedges(added, removed)
}

spec fn holds(part: Trapezoid, spot: AnySpot) -> Bool {
  part.top <= spot.y < part.bottom
    and is_right_of(part.left, spot)
    and not is_right_of(part.right, spot)
}

pub spec fn covers(region: Region, spot: AnySpot) -> Bool {
  region.trapezoids.any(part => holds(part, spot))
}

// Returns whether the edges wind once around each spot in `inside`, and not at all around any
// other. To show that its trapezoids don't overlap, they have to make up just `whole` with those of
// `rest`.
pub fn winds_once(edges: [Edge], inside: Region, rest: Region, whole: Trapezoid) -> Bool {
  claim if result {
    every spot: AnySpot { depth(edges, spot) == Int(covers(inside, spot)) }
  }

  (parts, others) = (inside.trapezoids, rest.trapezoids)
  parts.all(is_proper)
    and others.all(is_proper)
    and is_proper(whole)
    and encloses(edges, parts)
    and make_up(parts, others, whole)
}

spec fn layers_at(parts: [Trapezoid], spot: AnySpot) -> Int {
  parts.count(part => holds(part, spot))
}

// One that's upside down, or whose sides cross, would count as less than nothing somewhere.
fn is_proper(part: Trapezoid) -> Bool {
  part.top <= part.bottom
    and part.left.x_at(part.top) <= part.right.x_at(part.top)
    and part.left.x_at(part.bottom) <= part.right.x_at(part.bottom)
}

fn add_trapezoids(parts: [Trapezoid], edit added: List<Wedge>, edit removed: List<Wedge>) {
  proved require parts.all(is_proper)
  claim every spot: AnySpot {
    wedges_at(added, spot) - wedges_at(removed, spot)
      == wedges_at(old added, spot) - wedges_at(old removed, spot) + layers_at(parts, spot)
  }

  for at, part in parts {
    invariant every spot: AnySpot {
      wedges_at(added, spot) - wedges_at(removed, spot)
        == wedges_at(old added, spot) - wedges_at(old removed, spot) + layers_at(parts[..at], spot)
    }

    added.push(Wedge { top: part.top, line: part.left })
    removed.push(Wedge { top: part.bottom, line: part.left })
    removed.push(Wedge { top: part.top, line: part.right })
    added.push(Wedge { top: part.bottom, line: part.right })
  }
}

fn encloses(edges: [Edge], parts: [Trapezoid]) -> Bool {
  proved require parts.all(is_proper)
  claim if result {
    every spot: AnySpot { depth(edges, spot) == layers_at(parts, spot) }
  }

  var added = List<Wedge>(), removed = List<Wedge>()
  add_wedges(edges, edit added, edit removed)
  add_trapezoids(parts, edit removed, edit added)
  have_same_wedges(added, removed)
}

fn make_up(first: [Trapezoid], second: [Trapezoid], whole: Trapezoid) -> Bool {
  proved require first.all(is_proper), second.all(is_proper), is_proper(whole)
  claim if result {
    every spot: AnySpot {
      layers_at(first, spot) + layers_at(second, spot) == Int(holds(whole, spot))
    }
  }

  var added = List<Wedge>(), removed = List<Wedge>()
  add_trapezoids(first, edit added, edit removed)
  add_trapezoids(second, edit added, edit removed)
  add_trapezoids([whole], edit removed, edit added)
  have_same_wedges(added, removed)
}

fn have_same_wedges(first: [Wedge], second: [Wedge]) -> Bool {
  claim if result {
    every spot: AnySpot { wedges_at(first, spot) == wedges_at(second, spot) }
  }

  (a, b) = (first.sorted(), second.sorted())
  prove every spot: AnySpot {
    wedges_at(a, spot) == wedges_at(first, spot) and wedges_at(b, spot) == wedges_at(second, spot)
  }

  a == b
}
