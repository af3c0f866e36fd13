// Points and edges on the grid, and the ways that a piece can be turned. As on a page, x runs to
// the right and y runs down.

pub data Point { x: Int, y: Int }

pub Point is Ordered

pub Point is Shown {
  fn text(self) -> Text { "{@x},{@y}" }
}

// With coordinates up to this, any area on the grid can be worked out exactly in an Int.
pub const max_coordinate = 100_000_000

pub type PointError = not_a_point | out_of_range

pub fn Point.parse(word: Str) -> Point {
  (x, some(y)) = word.cut(',') else fail PointError.not_a_point
  Point { x: parse_coordinate(x), y: parse_coordinate(y) }
}

fn parse_coordinate(text: Str) -> Int {
  digits = text.trim_prefix("-")
  if digits.is_empty() or not digits.bytes.all(byte => byte.is_digit()) {
    fail PointError.not_a_point
  }

  number = text.to_int() else fail PointError.out_of_range
  if number < -max_coordinate or number > max_coordinate { fail PointError.out_of_range }
  number
}

pub fn Point.plus(self, other: Point) -> Point { Point { x: @x + other.x, y: @y + other.y } }
pub fn Point.minus(self, other: Point) -> Point { Point { x: @x - other.x, y: @y - other.y } }

pub fn is_straight_or_diagonal(from: Point, to: Point) -> Bool {
  step = to.minus(from)
  step.x == 0 or step.y == 0 or step.x == step.y or step.x == -step.y
}

pub data Edge { from: Point, to: Point } where is_straight_or_diagonal(from, to)

pub fn Edge.reversed(self) -> Edge { Edge { from: @to, to: @from } }
pub fn Edge.is_level(self) -> Bool { @from.y == @to.y }

// Returns the edges of the same loops, going the other way around.
pub fn reversed(edges: [Edge]) -> List<Edge> { edges.map(edge => edge.reversed()) }

// How far a line that isn't level moves to the right for each step down.
pub type Slant = Int where -1 <= it <= 1

pub fn Edge.slant(self) -> Slant {
  if @from.x == @to.x { 0 } else if (@from.x < @to.x) == (@from.y < @to.y) { 1 } else { -1 }
}

// Turns are clockwise.
pub table Turn   | degrees: Int {
  upright        | 0
  quarter        | 90
  half           | 180
  three_quarters | 270
}

// A way for a piece to lie. It's flipped from left to right first, and then turned.
pub data Pose { is_flipped: Bool = false, turn: Turn = :upright }

// Lists the permitted poses, with the flipped ones last.
pub fn poses(allows_flips: Bool) -> List<Pose> {
  var all = Turn.all.map(turn => Pose { turn })
  if allows_flips {
    all.append(Turn.all.map(turn => Pose { is_flipped: true, turn }))
  }

  all
}

pub fn Pose.apply(self, point: Point) -> Point {
  x = if @is_flipped { -point.x } else { point.x }
  y = point.y
  match @turn {
    :upright => Point { x, y }
    :quarter => Point { x: -y, y: x }
    :half => Point { x: -x, y: -y }
    :three_quarters => Point { x: y, y: -x }
  }
}

spec fn squared_distance(a: Point, b: Point) -> Int {
  (a.x - b.x) * (a.x - b.x) + (a.y - b.y) * (a.y - b.y)
}

// Twice a triangle's area, which is negative if its corners go counterclockwise.
spec fn twist(a: Point, b: Point, c: Point) -> Int {
  (b.x - a.x) * (c.y - a.y) - (b.y - a.y) * (c.x - a.x)
}

// No pose stretches a piece, and only a flip makes it into its mirror image.
pub proof fn poses_are_rigid(pose: Pose, a: Point, b: Point, c: Point) {
  claim squared_distance(pose.apply(a), pose.apply(b)) == squared_distance(a, b)
  claim twist(pose.apply(a), pose.apply(b), pose.apply(c))
    == if pose.is_flipped { -twist(a, b, c) } else { twist(a, b, c) }
}

// Applies the pose, and then shifts. A flip also reverses the edge, which keeps the piece on the
// same side of it.
pub fn Edge.moved(self, pose: Pose, shift: Point) -> Edge {
  claim (if pose.is_flipped { (result.to, result.from) } else { (result.from, result.to) })
    == (pose.apply(@from).plus(shift), pose.apply(@to).plus(shift))

  edge = Edge { from: pose.apply(@from).plus(shift), to: pose.apply(@to).plus(shift) }
  if pose.is_flipped { edge.reversed() } else { edge }
}

// The smallest upright rectangle around something.
pub data Frame { top_left: Point, bottom_right: Point }

pub fn Frame.around(points: [Point]) -> Frame {
  require not points.is_empty()

  var low = points[0], high = points[0]
  for point in points {
    low = Point { x: min(low.x, point.x), y: min(low.y, point.y) }
    high = Point { x: max(high.x, point.x), y: max(high.y, point.y) }
  }

  Frame { top_left: low, bottom_right: high }
}

pub fn Frame.posed(self, pose: Pose) -> Frame {
  Frame.around([pose.apply(@top_left), pose.apply(@bottom_right)])
}

pub fn Frame.with_margin(self, width: Int) -> Frame {
  margin = Point { x: width, y: width }
  Frame { top_left: @top_left.minus(margin), bottom_right: @bottom_right.plus(margin) }
}

// They go clockwise.
pub fn Frame.edges(self) -> List<Edge> {
  top_right = Point { x: @bottom_right.x, y: @top_left.y }
  bottom_left = Point { x: @top_left.x, y: @bottom_right.y }
  [
    Edge { from: @top_left, to: top_right },
    Edge { from: top_right, to: @bottom_right },
    Edge { from: @bottom_right, to: bottom_left },
    Edge { from: bottom_left, to: @top_left },
  ]
}

pub fn Frame.width(self) -> Int { @bottom_right.x - @top_left.x }
pub fn Frame.height(self) -> Int { @bottom_right.y - @top_left.y }
