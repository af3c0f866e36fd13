import ./cell_shapes
import ./grid { Pose }
import ./puzzle { Placement }
import ./random_puzzles
import ./samples { puzzle_of }
import ./search

fn picture(corners: Str) -> Text {
  draw(scene.of_picture(puzzle_of("piece a 0,0 1,0 0,1\npicture p {corners}").picture))
}

test "a silhouette is dotted, and its hole is blank" {
  expect picture("-1,-1 2,-1 2,1 1,2 -1,2\nhole 0,0 1,0 1,1 0,1").lines() == [
    `   -1  0   1   2`,
    `-1 +-----------+`,
    `   |. . . . . .|`,
    ` 0 |   +---+   |`,
    `   |. .|   |. .|`,
    ` 1 |   +---+   +`,
    `   |. . . . ./`,
    ` 2 +-------+`,
  ]
}

test "each piece has its letter" {
  puzzle = puzzle_of("piece a b 0,0 1,0 0,1\npicture p 0,0 2,0 2,1 0,1")
  placements = [
    Placement { piece: 1, pose: Pose {}, at: Point { x: 0, y: 0 } },
    Placement { piece: 0, pose: Pose { turn: :quarter }, at: Point { x: 1, y: 0 } },
  ]

  expect draw(scene.of_arrangement(puzzle, placements)).lines()
    == [`  0   1   2`, `0 +---+---+`, `  |B/. .\A|`, `1 +-------+`]
}

test "a solution's drawing has each piece's letter just where that piece lies" (seed: u32) {
  sample = random_puzzles.sample(seed)
  puzzle = puzzle_of(sample.booklet)
  solution = search.first(puzzle, [], none).0 else return
  lines = draw(scene.of_arrangement(puzzle, solution.placements)).lines()

  // The rulers say where the drawing starts.
  first_x = lines[0].words().first() else panic("there's no ruler")
  margin = lines[0].size - lines[0].trim_start().size
  left = first_x.to_int() else panic("there's no ruler")
  top = lines[1][..margin].trim().to_int() else panic("there's no ruler")
  var shown = List<(Int, Int, Int)>(), expected = List<(Int, Int, Int)>()
  for row, line in lines[1..] {
    for column, char in line.bytes {
      if char is 'A'..='Z' {
        shown.push((4 * left + column - margin, 4 * top + 2 * row, char - 'A'))
      }
    }
  }

  for each in solution.placements {
    // Only a square's left and right triangles have a letter.
    for (x, y) in cell_shapes.placed(sample.pieces[each.piece], each) {
      if y.floor_mod(4) == 2 { expected.push((x, y, each.piece)) }
    }
  }

  expect shown.sorted() == expected.sorted()
}

test "a large or distant silhouette still fits on a screen" (x: i16, y: i16, size: u16) {
  (left, top) = (Int(x) * 1000 + 1, Int(y) * 1000 - 1)
  side = Int(size) * each(1, 1000) + 1
  lines = picture("{left},{top} {left + side},{top} {left},{top + side}").lines()
  expect lines.size <= 65 and lines.all(line => line.size <= 145)
  expect lines[lines.size - 1].contains("scale") == (side > 30)
}
