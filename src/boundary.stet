// Finds the corners and the outlines of a region.
import ./grid { Edge }
import ./octagon { Octagon }
import ./overlay
import ./region { Region, Spot }
import ./sectors { Direction, Sectors }

// The sectors are those that the region covers.
pub data Corner { spot: Spot, sectors: Sectors }

pub fn octagons(region: Region) -> List<Octagon> {
  region.trapezoids.map(part => Octagon.around(part.vertices()))
}

// The corners are in reading order. Two regions with the same corners are the same region.
pub fn corners(region: Region) -> List<Corner> {
  var spots = region.vertices()
  spots.sort_by(spot => spot.reading_order())
  spots.dedup()

  parts = octagons(region)
  spots
    .map(spot => Corner { spot, sectors: octagon.sectors_covered(parts, spot) })
    .filter(corner => corner.sectors.is_corner())
}

// Two outlines have the same footprint just if they cover the same area, however they're drawn.
pub type Footprint = List<Corner>

pub fn footprint(edges: List<Edge>) -> Footprint { corners(overlay.enclosed(edges)) }

// Returns the loops around the region and its holes. Each has the region on its right, and starts
// at its first corner in reading order.
pub fn outlines(region: Region) -> List<List<Spot>> {
  all = corners(region)
  var loops = List<List<Spot>>(), followed = Set<(Spot, Direction)>()
  for first in all {
    for angle in first.sectors.angles() {
      var spots = List<Spot>(), spot = first.spot, heading = angle.start
      while not followed.has((spot, heading)) {
        followed.add((spot, heading))
        spots.push(spot)
        next = next_corner(all, spot, heading)
        spot = next.spot
        heading = onward(next.sectors, heading)
      }

      if not spots.is_empty() { loops.push(spots) }
    }
  }

  loops
}

fn next_corner(all: [Corner], from: Spot, heading: Direction) -> Corner {
  (right, down) = sectors.steps[heading]
  ahead = all.filter(corner => {
    offset = corner.spot.minus(from)
    offset.x * down == offset.y * right and offset.x * right + offset.y * down > 0
  })

  ahead.min_by(corner => corner.spot.x * right + corner.spot.y * down)
    else panic("an edge ends at a corner")
}

// Returns the direction of the edge on the far side of the angle that a walk has arrived at.
fn onward(covered: Sectors, heading: Direction) -> Direction {
  var direction = sectors.turned(heading, 4)
  while covered.has(sectors.turned(direction, -1)) { direction = sectors.turned(direction, -1) }
  direction
}
