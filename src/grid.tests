test "a point is two whole numbers" {
  expect Point.parse("3,-4") == Point { x: 3, y: -4 }
  expect "{Point.parse("-100000000,100000000")}" == "-100000000,100000000"
  expect Point.parse(each("3", "3,", ",4", "1.5,2", "1,2,3", "a,b", "--1,2")) fails :not_a_point
  expect Point.parse(
    each("100000001,0", "0,-100000001", "99999999999999999999,0")
  ) fails :out_of_range
}

test "a quarter turn is clockwise on the page, and a flip comes before it" {
  point = Point { x: 2, y: 1 }
  expect Pose { turn: :quarter }.apply(point) == Point { x: -1, y: 2 }
  expect Pose { is_flipped: true }.apply(point) == Point { x: -2, y: 1 }
  expect Pose { is_flipped: true, turn: :quarter }.apply(point) == Point { x: -1, y: -2 }
}

test "there are four different poses, or eight with flips" {
  point = Point { x: 2, y: 1 }
  expect Set.of(poses(false).map(pose => pose.apply(point))).size == 4
  expect not poses(false).any(pose => pose.is_flipped)
  expect Set.of(poses(true).map(pose => pose.apply(point))).size == 8
}

test "an edge's slant is the same in both directions" {
  x = each(-1..=1)
  edge = Edge { from: Point { x: 0, y: 0 }, to: Point { x: 3 * x, y: 3 } }
  expect edge.slant() == x and edge.reversed().slant() == x
}
