// Parts of the plane, held as trapezoids, so that a large one costs no more than a small one.
import ./grid { Edge, Frame, Point, Slant }

// A place on a grid that's four times as fine as the puzzle's. Diagonals cross in the middle of a
// square and cut it into four triangles, and each of those has a spot inside it.
pub data Spot { x: Int, y: Int }

// A spot for claims, whose coordinates have no limit. However it's moved, it's still one.
pub spec data AnySpot { x: Int, y: Int }

pub const spots_per_unit = 4

pub fn Spot.at(point: Point) -> Spot {
  Spot { x: point.x * spots_per_unit, y: point.y * spots_per_unit }
}

pub fn Spot.point(self) -> Point {
  require @x % spots_per_unit == 0, @y % spots_per_unit == 0

  Point { x: @x / spots_per_unit, y: @y / spots_per_unit }
}

pub fn Spot.plus(self, other: Spot) -> Spot { Spot { x: @x + other.x, y: @y + other.y } }
pub fn Spot.minus(self, other: Spot) -> Spot { Spot { x: @x - other.x, y: @y - other.y } }

// Sorts spots as a page is read: from the top down, and then from left to right.
pub fn Spot.reading_order(self) -> (Int, Int) { (@y, @x) }

pub Spot is Shown {
  fn text(self) -> Text {
    "{decimal(@x, spots_per_unit)},{decimal(@y, spots_per_unit)}"
  }
}

// Returns the smallest frame with whole corners that holds the spots.
pub fn frame_around(spots: [Spot]) -> Frame {
  Frame.around(spots.flat_map(spot => [
    Point { x: spot.x.floor_div(spots_per_unit), y: spot.y.floor_div(spots_per_unit) },
    Point { x: spot.x.ceil_div(spots_per_unit), y: spot.y.ceil_div(spots_per_unit) },
  ]))
}

pub data Area { square_spots: i128 }

// An area is shown in the grid's squares.
pub Area is Shown {
  fn text(self) -> Text { decimal(@square_spots, spots_per_unit * spots_per_unit) }
}

fn decimal(parts: i128, parts_per_unit: Int) -> Text {
  require 10_000 % parts_per_unit == 0  // Four places are then exact.

  whole = "{if parts < 0 { "-" } else { "" }}{parts.abs() / parts_per_unit}"
  fraction = Int(parts.abs() % parts_per_unit) * 10_000 / parts_per_unit
  if fraction == 0 { return whole }
  var text = "{whole}.{fraction.zero_pad(4)}"
  while text.ends_with("0") { _ = text.pop() }
  text
}

// An endless line that isn't level, measured in spots.
pub data Line { x_at_zero: Int, slant: Slant }

pub Line is Ordered

pub fn Line.along(edge: Edge) -> Line {
  start = Spot.at(edge.from)
  Line { x_at_zero: start.x - edge.slant() * start.y, slant: edge.slant() }
}

pub fn Line.x_at(self, y: Int) -> Int { @x_at_zero + @slant * y }

// Its top and bottom are level, and either may have no width. It's measured in spots.
pub data Trapezoid { top: Int, bottom: Int, left: Line, right: Line }

pub fn Trapezoid.of(frame: Frame) -> Trapezoid {
  (low, high) = (Spot.at(frame.top_left), Spot.at(frame.bottom_right))
  Trapezoid {
    top: low.y,
    bottom: high.y,
    left: Line { x_at_zero: low.x, slant: 0 },
    right: Line { x_at_zero: high.x, slant: 0 },
  }
}

// The spots on its top and its left side belong to it, and those on the other two don't.
pub fn Trapezoid.has(self, spot: Spot) -> Bool {
  @top <= spot.y < @bottom and @left.x_at(spot.y) <= spot.x < @right.x_at(spot.y)
}

// Lists its four corners clockwise. Two of a triangle's are the same.
pub fn Trapezoid.vertices(self) -> List<Spot> {
  [
    Spot { x: @left.x_at(@top), y: @top },
    Spot { x: @right.x_at(@top), y: @top },
    Spot { x: @right.x_at(@bottom), y: @bottom },
    Spot { x: @left.x_at(@bottom), y: @bottom },
  ]
}

pub fn Trapezoid.area(self) -> Area {
  widths = @right.x_at(@top) - @left.x_at(@top) + @right.x_at(@bottom) - @left.x_at(@bottom)
  Area { square_spots: i128(widths) * (@bottom - @top) / 2 }
}

// Returns whether its bottom shares more than a point with the top of `lower`.
pub fn Trapezoid.rests_on(self, lower: Trapezoid) -> Bool {
  @bottom == lower.top
    and max(@left.x_at(@bottom), lower.left.x_at(@bottom))
      < min(@right.x_at(@bottom), lower.right.x_at(@bottom))
}

// The trapezoids don't overlap.
pub data Region { trapezoids: List<Trapezoid> }

pub fn Region.has(self, spot: Spot) -> Bool { @trapezoids.any(part => part.has(spot)) }

pub fn Region.vertices(self) -> List<Spot> { @trapezoids.flat_map(each => each.vertices()) }

pub fn Region.area(self) -> Area {
  var square_spots: i128 = 0
  for part in @trapezoids { square_spots += part.area().square_spots }
  Area { square_spots }
}

expect "{Spot { x: -2, y: 40 }}" == "-0.5,10"
