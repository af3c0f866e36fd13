// Decides whether some outlines add up to exactly another, by looking only at their corners.
//
// An edge counts for the spots that are level with it and to its right. Those are the spots in an
// endless wedge that hangs from its top end, less those in one that hangs from its bottom end. So
// if every wedge that's added is also taken away, the edges add up to nothing at every spot.
import ./grid { Edge, Point }
import ./region { Spot }

// What an edge adds to the depth of a spot: 1 if it passes to the left of the spot on its way up,
// and -1 on its way down.
pub spec fn crossing(edge: Edge, spot: Spot) -> Int {
  (from, to) = (edge.from, edge.to)
  if (4 * from.y <= spot.y) == (4 * to.y <= spot.y) { return 0 }
  x_of_edge = 4 * from.x + (spot.y - 4 * from.y) * ((to.x - from.x) / (to.y - from.y))
  if spot.x < x_of_edge { 0 } else if to.y < from.y { 1 } else { -1 }
}

// How many times the edges wind clockwise around a spot: 1 inside a shape, and 0 outside.
pub spec fn depth(edges: [Edge], spot: Spot) -> Int { edges.sum(edge => crossing(edge, spot)) }

// This holds `depth` to its meaning on a shape with a level, an upright and a diagonal edge.
pub proof fn depth_of_a_triangle(top: Edge, slope: Edge, side: Edge, spot: Spot) {
  require top.to == slope.from, slope.to == side.from, side.to == top.from
  require top.from == Point { x: 0, y: 0 }, top.to == Point { x: 3, y: 0 }
  require slope.to == Point { x: 0, y: 3 }

  claim depth([top, slope, side], spot) == Int(spot.x >= 0 and spot.y >= 0 and spot.x + spot.y < 12)
}

// The spots that are below the level `top` and to the right of a line. It's measured in squares.
data Wedge { top: Int, x_at_zero: Int, slant: Int }

Wedge is Ordered

fn wedge(edge: Edge, tip: Point) -> Wedge {
  Wedge { top: tip.y, x_at_zero: tip.x - edge.slant() * tip.y, slant: edge.slant() }
}

spec fn in_wedge(wedge: Wedge, spot: Spot) -> Int {
  Int(spot.y >= 4 * wedge.top and spot.x >= 4 * wedge.x_at_zero + wedge.slant * spot.y)
}

spec fn wedges_at(wedges: [Wedge], spot: Spot) -> Int { wedges.sum(each => in_wedge(each, spot)) }

fn add_wedges(edges: [Edge], edit added: List<Wedge>, edit removed: List<Wedge>) {
  claim every spot: Spot {
    wedges_at(added, spot) - wedges_at(removed, spot)
      == wedges_at(old added, spot) - wedges_at(old removed, spot) + depth(edges, spot)
  }

  for at, edge in edges {
    invariant every spot: Spot {
      wedges_at(added, spot) - wedges_at(removed, spot)
        == wedges_at(old added, spot) - wedges_at(old removed, spot) + depth(edges[..at], spot)
    }

    if edge.is_level() { continue }
    added.push(wedge(edge, edge.to))
    removed.push(wedge(edge, edge.from))
  }
}

pub fn adds_up(parts: [List<Edge>], whole: [Edge]) -> Bool {
  claim if result {
    every spot: Spot { parts.sum(edges => depth(edges, spot)) == depth(whole, spot) }
  }

  var added = List<Wedge>(), removed = List<Wedge>()
  for at, edges in parts {
    invariant every spot: Spot {
      wedges_at(added, spot) - wedges_at(removed, spot)
        == parts[..at].sum(each => depth(each, spot))
    }

    add_wedges(edges, edit added, edit removed)
  }

  add_wedges(whole, edit removed, edit added)
  have_same_wedges(added, removed)
}

fn have_same_wedges(first: [Wedge], second: [Wedge]) -> Bool {
  claim if result {
    every spot: Spot { wedges_at(first, spot) == wedges_at(second, spot) }
  }

  (a, b) = (first.sorted(), second.sorted())
  prove every spot: Spot {
    wedges_at(a, spot) == wedges_at(first, spot) and wedges_at(b, spot) == wedges_at(second, spot)
  }

  a == b
}
