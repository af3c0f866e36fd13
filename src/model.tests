// A slow and obvious model of the geometry, which cuts each square into four triangles and looks at
// them one by one. It shares only data types with the program.
import ./grid { Edge, Point }
import ./region { Spot }

// A spot inside each of the four triangles of every square from low,low to high,high.
pub fn triangles(low: Int, high: Int) -> List<Spot> {
  var spots = List<Spot>()
  for y in low..high {
    for x in low..high {
      for (right, down) in [(2, 1), (1, 2), (3, 2), (2, 3)] {
        spots.push(Spot { x: 4 * x + right, y: 4 * y + down })
      }
    }
  }

  spots
}

// Returns the spots in the three triangles that share an edge with this one.
pub fn neighbors(spot: Spot) -> List<Spot> {
  steps = match (spot.x.floor_mod(4), spot.y.floor_mod(4)) {
    (2, 1) => [(0, -2), (-1, 1), (1, 1)]
    (2, 3) => [(0, 2), (-1, -1), (1, -1)]
    (1, 2) => [(-2, 0), (1, -1), (1, 1)]
    else => [(2, 0), (-1, -1), (-1, 1)]
  }

  steps.map(((right, down)) => Spot { x: spot.x + right, y: spot.y + down })
}

// Counts how many times the edges wind clockwise around a spot, by looking straight up from it.
pub fn winding(edges: [Edge], spot: Spot) -> Int {
  var total = 0
  for Edge { from, to } in edges {
    if (4 * from.x < spot.x) == (4 * to.x < spot.x) { continue }
    y = 4 * from.y + (spot.x - 4 * from.x) * (to.y - from.y) / (to.x - from.x)
    if y < spot.y { total += (to.x - from.x).sign() }
  }

  total
}

// Returns the edges of a loop that's written as "0,0 2,0 0,2".
pub fn loop_of(corners: Str) -> List<Edge> {
  edges_through(corners.words().map(word => Point.parse(word) catch _ { panic("a bad corner") }))
}

pub fn edges_through(points: [Point]) -> List<Edge> {
  List.filled_by(points.size, at => Edge { from: points[at], to: points[(at + 1) % points.size] })
}

pub type Small = Int where 0 <= it <= 4
pub type Scribble = List<(Small, Small)> where 2 <= it.size <= 6

// Returns a closed path that visits each place, going diagonally first. It often crosses itself.
pub fn scribbled(places: Scribble) -> List<Point> {
  var points = List<Point>()
  for at, (x, y) in places {
    (next_x, next_y) = places[(at + 1) % places.size]
    steps = min((next_x - x).abs(), (next_y - y).abs())
    points.push(Point { x, y })
    points.push(Point { x: x + steps * (next_x - x).sign(), y: y + steps * (next_y - y).sign() })
  }

  points
}
