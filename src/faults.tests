import ./grid { Point, Pose }
import ./model
import ./random_puzzles
import ./region { Spot }
import ./samples { placements_of, puzzle_of, rectangle }
import ./search

fn explained(booklet: Str, placed: Str) -> List<Text> {
  puzzle = puzzle_of(booklet)
  placements = placements_of(puzzle, placed)
  find(puzzle, placements).map(fault => fault.explain(puzzle))
}

const halves = "piece a b 0,0 1,0 0,1\npicture p 0,0 1,0 1,1 0,1"

test "a solution has no faults" {
  expect explained(halves, "a at 0,0\nb turn 180 at 0,0").is_empty()
}

test "an overlap and a gap can be a quarter of a square" {
  expect explained(halves, "a at 0,0\nb turn 90 at 0,0") == [
    "Overlap of a and b: area 0.25, with corners 0,0 1,0 0.5,0.5",
    "Gap: area 0.25, with corners 0.5,0.5 1,1 0,1",
  ]
}

test "a piece that's outside leaves a gap" {
  expect explained(halves, "a at 0,0\nb at -5,0") == [
    "Outside the silhouette, under b: area 0.5, with corners -5,0 -4,0 -5,1",
    "Gap: area 0.5, with corners 1,0 1,1 0,1",
  ]
}

test "an exact cover can still misuse the pieces" {
  expect explained(halves, "a at 0,0\na flip turn 90 at 0,0")
    == ["Placed 2 times: a", "Not placed: b", "Flipped, though flips aren't allowed: a"]
}

test "a face-up piece's flip has its own fault only where flips are allowed" {
  both = "a flip turn 270 at 0,0\nb flip turn 90 at 0,0"
  expect explained("{halves}\nfaceup b\nflips yes", both)
    == ["Flipped, though it has to stay face up: b"]
  expect explained("{halves}\nfaceup b", both)
    == ["Flipped, though flips aren't allowed: a", "Flipped, though flips aren't allowed: b"]
}

test "a piece is reported once, however often it's repeated" {
  expect explained(halves, "a at 0,0\na at 0,0\na at 0,0\nb turn 180 at 0,0")
    == ["Placed 3 times: a", "Overlap of a and a and a: area 0.5, with corners 0,0 1,0 0,1"]
}

test "an overlap is one fault, even if it runs over the edge of the silhouette" {
  bars = "piece a b {rectangle(2, 1)}\npicture p {rectangle(1, 4)}"
  expect explained(bars, "a at 0,0\nb at 0,0") == [
    "Overlap of a and b: area 2, with corners 0,0 2,0 2,1 0,1",
    "Outside the silhouette, under a and b: area 1, with corners 1,0 2,0 2,1 1,1",
    "Gap: area 3, with corners 0,1 1,1 1,4 0,4",
  ]
}

test "a gap can have a hole, and a hole isn't part of the silhouette" {
  dot = "piece dot {rectangle(1, 1)}\npicture p {rectangle(3, 3)}"
  gap = "Gap: area 8, with corners 0,0 3,0 3,3 0,3, less a hole with corners 1,1 1,2 2,2 2,1"
  expect explained(dot, "dot at 1,1") == [gap]
  expect explained("{dot}\nhole 1,1 2,1 2,2 1,2", "dot at 1,1")
    == [gap, "Outside the silhouette, under dot: area 1, with corners 1,1 2,1 2,2 1,2"]
}

test "a gap lists each of its holes" {
  booklet = "piece a b {rectangle(1, 1)}\npicture p {rectangle(5, 3)}"
  holes = ["1,1 1,2 2,2 2,1", "3,1 3,2 4,2 4,1"].map(hole => ", less a hole with corners {hole}")
  expect explained(booklet, "a at 1,1\nb at 3,1")
    == ["Gap: area 13, with corners 0,0 5,0 5,3 0,3{holes.join("")}"]
}

type Slip = nudge(Int, model.Small, model.Small) | turn(Int, Pose) | drop(Int) | double(Int)
type Slips = List<Slip> where it.size <= 3

fn make(slip: Slip, edit placements: List<Placement>) {
  size = placements.size
  if size == 0 { return }
  match slip {
    :nudge(at, x, y) => {
      edit place = placements[at.floor_mod(size)].at
      place = place.plus(Point { x: x - 2, y: y - 2 })
    }
    :turn(at, pose) => placements[at.floor_mod(size)].pose = pose
    :drop(at) => _ = placements.remove(at.floor_mod(size))
    :double(at) => placements.push(placements[at.floor_mod(size)])
  }
}

// Returns the kind and the pieces of each fault that has an area, and that area.
fn on_board(faults: [Fault]) -> List<(Text, Region)> {
  faults.filter_map(fault => match fault {
    :gap(at) => some(("gap", at))
    :overlap(pieces, at) => some(("overlap {pieces}", at))
    :outside(pieces, at) => some(("outside {pieces}", at))
    else => none
  })
}

type Throws = List<(model.Small, Pose, model.Small, model.Small)> where it.size <= 5

test "faults of the same kind and pieces never share an edge" (throws: Throws) {
  ring = "{rectangle(5, 5)}\nhole 2,1 3,2 2,3 1,2"
  puzzle = puzzle_of("piece a b 0,0 3,0 0,3\npiece c {rectangle(3, 2)}\npicture p {ring}")
  placements =
    throws.map(((piece, pose, x, y)) => Placement { piece: piece % 3, pose, at: Point { x, y } })

  var owners = Map<(Text, Spot), Int>()
  for number, (kind, at) in on_board(find(puzzle, placements)) {
    for spot in model.triangles(0, 7).filter(spot => at.has(spot)) { owners[(kind, spot)] = number }
  }

  for (kind, spot), number in owners {
    for neighbor in model.neighbors(spot) {
      if owners.get((kind, neighbor)) is some(other) { expect other == number }
    }
  }
}

test "each triangle has just the faults that the model finds there" (seed: u32, slips: Slips) {
  sample = random_puzzles.sample(seed)
  puzzle = puzzle_of(sample.booklet)
  solution = search.first(puzzle, [], none).0 else return
  var placements = copy solution.placements
  for slip in slips { make(slip, edit placements) }

  faults = find(puzzle, placements)
  placed = placements.map(each => (each.piece, puzzle.edges_of(each)))
  for spot in model.triangles(-10, 14) {
    here = placed.filter(each => model.winding(each.1, spot) != 0).map(each => each.0).sorted()
    is_inside = sample.silhouette.has((spot.x, spot.y))
    expect faults.count(fault => fault is :gap(at) and at.has(spot))
      == Int(is_inside and here.is_empty())
    expect faults.count(fault => fault is :overlap(_, at) and at.has(spot)) == Int(here.size > 1)
    expect faults.count(fault => fault is :outside(_, at) and at.has(spot))
      == Int(not is_inside and not here.is_empty())
    for fault in faults {
      if fault is :overlap(pieces, at) | :outside(pieces, at) and at.has(spot) {
        expect pieces == here
      }
    }
  }
}
