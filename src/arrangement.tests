import ./grid { Point }
import ./samples { puzzle_of }

fn two_pieces() -> Puzzle { puzzle_of("piece a flip 0,0 1,0 0,1\npicture p 0,0 1,0 0,1") }

test "a placement that's written reads back the same" (
  is_second: Bool,
  pose: Pose,
  x: i16,
  y: i16,
) {
  placement = Placement { piece: Int(is_second), pose, at: Point { x, y } }
  expect parse(two_pieces(), line_for(two_pieces(), placement)) == [placement]
}

test "comments and blank lines are skipped" {
  pose = Pose { is_flipped: true, turn: :three_quarters }
  expect parse(two_pieces(), "# Mine\n\n a  flip turn 270 at -1,2  # A\n")
    == [Placement { piece: 0, pose, at: Point { x: -1, y: 2 } }]
}

fn mistake_in(text: Str) -> Text {
  _ = parse(two_pieces(), text) catch e { return "{e.line else 0}: {e.message}" }
  "none"
}

test "each mistake in an arrangement names its line" {
  expect mistake_in("\nb at 0,0") == "2: the booklet has no piece called \"b\""
  expect mistake_in("a turn 45 at 0,0") == "1: a turn has to be 0, 90, 180 or 270, but found \"45\""
  expect mistake_in("a at 0.5,0")
    == "1: expected two whole numbers such as 3,-1, but found \"0.5,0\""
  expect mistake_in(each("a", "a turn", "a 0,0", "a turn 90 flip at 0,0", "a at 0,0 flip"))
    == "1: expected PIECE [flip] [turn DEGREES] at X,Y"
}
