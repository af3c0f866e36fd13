// Explains what keeps an arrangement from being a solution.
import ./boundary
import ./grid { Edge }
import ./overlay { Patch, overlay }
import ./puzzle { Placement, Puzzle }
import ./region { Region }
import ./solution { Solution }

// A region here is connected, and the same pieces lie on all of it.
pub type Fault =
  | unused(piece: Size)
  | repeated(piece: Size, times: Int)
  | flipped(piece: Size)
  | overlap(pieces: List<Size>, region: Region)
  | outside(pieces: List<Size>, region: Region)
  | gap(region: Region)

// Lists the faults in the use of the pieces, and then those on the board, in reading order.
pub fn find(puzzle: Puzzle, placements: [Placement]) -> List<Fault> {
  claim if result.is_empty() { Solution.of(puzzle, placements) is not none }

  faults = faults_of_use(puzzle, placements) + faults_of_cover(puzzle, placements)
  if faults.is_empty() != (Solution.of(puzzle, placements) is not none) {
    panic("an arrangement has faults just if it isn't a solution")
  }

  faults
}

fn faults_of_use(puzzle: Puzzle, placements: [Placement]) -> List<Fault> {
  var faults = List<Fault>()
  for piece, times in puzzle.times_used(placements) {
    if times == 0 { faults.push(:unused(piece)) }
    if times > 1 { faults.push(:repeated(piece, times)) }
  }

  for each in placements {
    if not puzzle.permits(each) { faults.push(:flipped(each.piece)) }
  }

  faults
}

fn faults_of_cover(puzzle: Puzzle, placements: [Placement]) -> List<Fault> {
  // Each piece has a layer, whose depth is how many times the piece lies there.
  var layers = List.filled(puzzle.pieces.size, List<Edge>()), found = List<(Place, Fault)>()
  for each in placements { layers[each.piece].append(puzzle.edges_of(each)) }

  // The silhouette is left out at first, since its edge would cut an overlap in two.
  for patch in overlay(layers) {
    pieces = pieces_on(puzzle, patch)
    if pieces.size > 1 {
      found.push((place_of(patch), :overlap(pieces, patch.region)))
    }
  }

  layers.push(puzzle.picture.shape.edges)
  for patch in overlay(layers) {
    pieces = pieces_on(puzzle, patch)
    is_inside = patch.covers.any(cover => cover.layer == puzzle.pieces.size)
    if pieces.is_empty() { found.push((place_of(patch), :gap(patch.region))) }
    if not is_inside {
      found.push((place_of(patch), :outside(pieces, patch.region)))
    }
  }

  found.sorted_by(each => each.0).map(each => each.1)
}

fn pieces_on(puzzle: Puzzle, patch: Patch) -> List<Size> {
  patch.covers
    .filter(cover => cover.layer < puzzle.pieces.size)
    .flat_map(cover => List.filled(cover.depth, cover.layer))
}

// Sorts patches in reading order, and from left to right if they start at the same spot.
type Place = (Int, Int, Int)

fn place_of(patch: Patch) -> Place {
  first = patch.region.trapezoids[0]
  (first.top, first.left.x_at(first.top), first.left.slant)
}

// These are the faults of any arrangement that's still being built.
pub fn Fault.is_only_unfinished(self) -> Bool { self is :unused(_) | :gap(_) }

pub fn Fault.explain(self, puzzle: Puzzle) -> Text {
  match self {
    :unused(piece) => "Not placed: {names(puzzle, [piece])}"
    :repeated(piece, times) => "Placed {times} times: {names(puzzle, [piece])}"
    :flipped(piece) if puzzle.allows_flips =>
      "Flipped, though it has to stay face up: {names(puzzle, [piece])}"
    :flipped(piece) => "Flipped, though flips aren't allowed: {names(puzzle, [piece])}"
    :overlap(pieces, at) => "Overlap of {names(puzzle, pieces)}: {extent(at)}"
    :outside(pieces, at) => "Outside the silhouette, under {names(puzzle, pieces)}: {extent(at)}"
    :gap(at) => "Gap: {extent(at)}"
  }
}

fn names(puzzle: Puzzle, pieces: [Size]) -> Text {
  pieces.map(piece => puzzle.pieces[piece].name).join(" and ")
}

fn extent(at: Region) -> Text {
  outlines = boundary.outlines(at).map(corners => corners.map(spot => "{spot}").join(" "))
  "area {at.area()}, with corners {outlines.join(", less a hole with corners ")}"
}
