// Lays outlines on top of each other, and finds which of them cover each part of the plane.
//
// A level line sweeps down the page, and stops wherever an edge starts, ends or crosses another.
// Between two stops the edges keep their order, so they cut the strip into trapezoids.
import graph
import ./grid { Edge }
import ./region { Line, Region, Spot, Trapezoid }

// How many times one layer's edges wind clockwise around a place. That's 1 inside a proper outline.
pub data Cover { layer: Size, depth: Int }

// A connected region that has the same covers throughout. They're in the order of the layers, and
// leave out those whose depth is 0.
pub data Patch { covers: List<Cover>, region: Region }

// An edge that isn't level. Crossing it from the left adds `change` to its layer's depth.
data Side { line: Line, top: Int, bottom: Int, layer: Size, change: Int }

data Slice { covers: List<Cover>, trapezoid: Trapezoid }

// Each layer's edges have to form closed loops. The patches are in reading order, and there are
// none for places that nothing covers.
pub fn overlay(layers: [List<Edge>]) -> List<Patch> {
  slices = sweep(sides_of(layers))
  var starting_at = Map<Int, List<Int>>()
  for index, slice in slices {
    starting_at.get_or_insert(slice.trapezoid.top, []).push(index)
  }

  var joined = graph.UnionFind.new()
  for index, upper in slices {
    below = starting_at.get(upper.trapezoid.bottom) else continue
    for other in below {
      if upper.trapezoid.rests_on(slices[other].trapezoid)
          and upper.covers == slices[other].covers {
        _ = joined.union(index, other)
      }
    }
  }

  var patches = Map<Int, Patch>()
  for index, slice in slices {
    empty = Patch { covers: slice.covers, region: Region { trapezoids: [] } }
    patches.get_or_insert(joined.find(index), empty).region.trapezoids.push(slice.trapezoid)
  }

  patches.values()
}

// Returns all that the edges wind around.
pub fn enclosed(edges: List<Edge>) -> Region {
  Region { trapezoids: overlay([edges]).flat_map(patch => patch.region.trapezoids) }
}

fn sides_of(layers: [List<Edge>]) -> List<Side> {
  var sides = List<Side>()
  for layer, edges in layers {
    for edge in edges {
      if edge.is_level() { continue }
      (from, to) = (Spot.at(edge.from).y, Spot.at(edge.to).y)
      change = if to < from { 1 } else { -1 }
      sides.push(Side {
        line: Line.along(edge),
        top: min(from, to),
        bottom: max(from, to),
        layer,
        change,
      })
    }
  }

  sides
}

fn sweep(take waiting: List<Side>) -> List<Slice> {
  waiting.sort_by(side => -side.top)
  var slices = List<Slice>(), active = List<Side>()
  var last_between = Map<(Line, Line), Int>()  // The latest slice between each pair of lines.
  var top = waiting.last()?.top else return slices
  loop {
    active.retain(side => side.bottom > top)
    while waiting.last() is some(side) and side.top == top {
      active.push(side)
      _ = waiting.pop()
    }

    active.sort_by(side => (side.line.x_at(top), side.line.slant))
    bottom = next_stop(active, top, waiting.last()?.top) else return slices
    for slice in cut_strip(active, top, bottom) {
      lines = (slice.trapezoid.left, slice.trapezoid.right)
      if last_between.get(lines) is some(above)
          and slices[above].trapezoid.bottom == top
          and slices[above].covers == slice.covers {
        slices[above].trapezoid.bottom = bottom
      } else {
        last_between[lines] = slices.size
        slices.push(slice)
      }
    }

    top = bottom
  }
}

// `active` is in order just below `top`, so the first sides to cross are neighbors.
fn next_stop(active: [Side], top: Int, next_start: Int?) -> Int? {
  var stops = active.map(side => side.bottom)
  if next_start is some(start) { stops.push(start) }
  for index in 1..active.size {
    (left, right) = (active[index - 1].line, active[index].line)
    if left.slant > right.slant {
      stops.push(top + (right.x_at(top) - left.x_at(top)) / (left.slant - right.slant))
    }
  }

  stops.min()
}

fn cut_strip(active: [Side], top: Int, bottom: Int) -> List<Slice> {
  var slices = List<Slice>(), covers = List<Cover>(), last_cut: Line? = none
  for together in active.chunks_by(side => side.line) {
    var beyond = copy covers
    for side in together { cross(edit beyond, side) }
    if beyond == covers { continue }  // Edges that lie on each other have canceled out.

    right = together[0].line
    if last_cut is some(left) and not covers.is_empty() {
      slices.push(Slice { covers, trapezoid: Trapezoid { top, bottom, left, right } })
    }

    covers = beyond
    last_cut = right
  }

  slices
}

fn cross(edit covers: List<Cover>, side: Side) {
  at = covers.partition_point(cover => cover.layer < side.layer)
  if at == covers.size or covers[at].layer != side.layer {
    covers.insert(at, Cover { layer: side.layer, depth: 0 })
  }

  covers[at].depth += side.change
  if covers[at].depth == 0 { _ = covers.remove(at) }
}
