// In a solution, every stretch of an outline lies along another outline: a piece's, or that of
// what's free. A slanted stretch can only lie along a slanted one, and a straight along a straight.
import ./boundary { Corner }
import ./position { Position }
import ./sectors { Direction }

const straight: [Direction; 4] = [0, 2, 4, 6]
const slanted: [Direction; 4] = [1, 3, 5, 7]

// Returns true only if the position can't be finished, because one outline has more straight or
// slanted edge than all the others together.
pub fn has_unmatched_edge(position: Position) -> Bool {
  stock = position.stock
  [straight, slanted].any(directions => {
    var longest = length(position.board.corners, directions), total = longest
    for kind, count in position.left {
      if count == 0 { continue }
      own = length(stock.stamps[stock.stamps_of(kind)[0]].corners, directions)
      longest = max(longest, own)
      total += own * count
    }

    longest > total - longest
  })
}

// Measures the edges that run in these directions, in spots across plus spots down. Each edge
// leaves one corner in some direction, and another in the opposite one, so its length is the sum of
// how far back those corners are.
fn length(corners: [Corner], directions: [Direction]) -> i128 {
  var total: i128 = 0
  for Corner { spot, sectors: covered } in corners {
    for direction in directions {
      if covered.has(direction) == covered.has(sectors.turned(direction, -1)) { continue }
      (right, down) = sectors.steps[direction]
      total -= spot.x * right + spot.y * down
    }
  }

  total
}
