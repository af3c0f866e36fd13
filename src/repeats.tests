import ./booklet
import ./cell_shapes { Cells }
import ./model { Small }
import ./puzzle { Placement }
import ./random_puzzles
import ./samples { mirrored_slant, slant }

// Returns what each picture repeats. They're called p0, p1 and so on.
fn repeats(pictures: [Text], allows_flips: Bool = false) -> List<Text?> {
  var text = "piece any 0,0 1,0 0,1"
  for at, corners in pictures { text.add("\npicture p{at} {corners}") }
  book = booklet.parse(text) catch e { panic("{e.message}") }
  var originals = Originals.new(allows_flips)
  book.pictures.map(picture => originals.add(picture))
}

test "a repeat names the earliest picture, however each was typed" {
  expect repeats([
    "0,0 2,0 0,2",
    "-5,-5 -5,-4 -5,-3 -3,-3",
    "0,0 2,0 9,0 2,0 0,2",
    "0,0 2,0 1,1\npart 0,0 1,1 0,2",
    "0,0 2,0 2,2 0,2\nhole 0,0 2,0 0,2",
    "0,0 4,0 0,4",
  ]) == [none, "p0", "p0", "p0", "p0", none]
}

test "a mirror image is a repeat only if flips are allowed" {
  pictures: List<Text> = [slant, mirrored_slant, "1,0 1,1 0,2 0,1", "0,0 1,1 1,2 0,1"]
  expect repeats(pictures, allows_flips: true) == [none, "p0", "p0", "p0"]
  expect repeats(pictures, allows_flips: false) == [none, none, "p0", "p1"]
}

test "a repeat has to match in its holes and separate parts" {
  (square, half) = ("0,0 4,0 4,4 0,4", "0,0 1,0 0,1")
  expect repeats(["{square}\nhole 1,1 2,1 1,2", "{square}\nhole 2,2 3,2 2,3", square])
    == [none, none, none]
  expect repeats(["{half}\npart 2,0 3,0 2,1", "{half}\npart 3,0 4,0 3,1"]) == [none, none]
}

data Drawn { is_second: Bool, pose: Pose, x: Small, y: Small }
type Drawings = List<Drawn> where 1 <= it.size <= 6

fn at_origin(cells: Cells, pose: Pose) -> Cells {
  cell_shapes.placed(cells, Placement { piece: 0, pose, at: Point { x: 0, y: 0 } })
}

test "the repeats are just those that brute force finds" (
  seed: u32,
  drawings: Drawings,
  allows_flips: Bool,
) {
  shapes = [
    random_puzzles.sample(seed).silhouette,
    random_puzzles.symmetrical_sample(seed).silhouette,
  ]
  pictures = drawings.map(drawn => {
    posed = cell_shapes.posed(shapes[Int(drawn.is_second)], drawn.pose)
    cell_shapes.shifted(posed, 4 * drawn.x, 4 * drawn.y)
  })

  for at, repeated in repeats(pictures.map(cells => cell_shapes.typed(cells)), allows_flips) {
    earliest = pictures[..at].find_where(earlier => {
      grid.poses(allows_flips)
        .any(pose => at_origin(earlier, pose) == at_origin(pictures[at], Pose {}))
    })

    expect repeated == earliest.map(index => "p{index}")
  }
}
