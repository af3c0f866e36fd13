// Convex shapes whose edges are straight or diagonal. Each is all that lies between a least and a
// greatest value of x, y, x + y and x - y, so it takes eight comparisons to see whether two
// overlap.
import ./region { Spot }
import ./sectors { Sectors }

// Every bound touches the shape. Otherwise `overlaps` could be true of two that are apart.
pub type Octagon { low: [Int; 4], high: [Int; 4] }

fn measures(spot: Spot) -> [Int; 4] { [spot.x, spot.y, spot.x + spot.y, spot.x - spot.y] }

// For each measure, the sectors in which it rises.
const rising: [u8; 4] = [0b1100_0011, 0b0000_1111, 0b1000_0111, 0b1110_0001]

// Returns the smallest one that holds the spots. Given a trapezoid's vertices, it's that trapezoid.
pub fn Octagon.around(spots: [Spot]) -> Octagon {
  require not spots.is_empty()

  var low = measures(spots[0]), high = measures(spots[0])
  for spot in spots {
    for axis, measure in measures(spot) {
      low[axis] = min(low[axis], measure)
      high[axis] = max(high[axis], measure)
    }
  }

  Octagon { low, high }
}

pub fn Octagon.shifted(self, shift: Spot) -> Octagon {
  var moved = self
  for axis, measure in measures(shift) {
    moved.low[axis] += measure
    moved.high[axis] += measure
  }

  moved
}

// Two that only touch don't overlap.
pub fn Octagon.overlaps(self, other: Octagon) -> Bool {
  for axis in 0..4 {
    if @high[axis] <= other.low[axis] or other.high[axis] <= @low[axis] { return false }
  }

  true
}

pub fn Octagon.holds(self, other: Octagon) -> Bool {
  for axis in 0..4 {
    if other.low[axis] < @low[axis] or other.high[axis] > @high[axis] { return false }
  }

  true
}

// Returns the sectors around a spot that the shape covers.
pub fn Octagon.sectors_at(self, spot: Spot) -> Sectors {
  var bits: u8 = 0xff
  for axis, measure in measures(spot) {
    if measure < @low[axis] or measure > @high[axis] { return Sectors { bits: 0 } }
    if measure == @low[axis] { bits &= rising[axis] }
    if measure == @high[axis] { bits &= ~rising[axis] }
  }

  Sectors { bits }
}

pub fn sectors_covered(octagons: [Octagon], spot: Spot) -> Sectors {
  var covered = Sectors { bits: 0 }
  for octagon in octagons { covered = covered.with_all(octagon.sectors_at(spot)) }
  covered
}
