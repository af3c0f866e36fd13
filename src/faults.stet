// Explains what keeps an arrangement from being a solution.
import ./boundary
import ./overlay { overlay }
import ./puzzle { Placement, Puzzle }
import ./region { Region }
import ./solution { Solution }

// A region here is connected, and the same pieces lie on all of it.
pub type Fault =
  | unused(piece: Size)
  | repeated(piece: Size, times: Int)
  | flipped(piece: Size)
  | overlap(pieces: List<Size>, region: Region)
  | outside(pieces: List<Size>, region: Region)
  | gap(region: Region)

// Lists the faults in the use of the pieces, and then those on the board, in reading order.
pub fn find(puzzle: Puzzle, placements: [Placement]) -> List<Fault> {
  claim if result.is_empty() { Solution.of(puzzle, placements) is not none }

  faults = faults_of_use(puzzle, placements) + faults_of_cover(puzzle, placements)
  if faults.is_empty() != (Solution.of(puzzle, placements) is not none) {
    panic("an arrangement has faults just if it isn't a solution")
  }

  faults
}

fn faults_of_use(puzzle: Puzzle, placements: [Placement]) -> List<Fault> {
  var faults = List<Fault>()
  for piece, times in puzzle.times_used(placements) {
    if times == 0 { faults.push(:unused(piece)) }
    if times > 1 { faults.push(:repeated(piece, times)) }
  }

  for each in placements {
    if not puzzle.permits(each.pose) { faults.push(:flipped(each.piece)) }
  }

  faults
}

fn faults_of_cover(puzzle: Puzzle, placements: [Placement]) -> List<Fault> {
  // The silhouette is the last layer, after one for each placement.
  var layers = placements.map(each => puzzle.edges_of(each)), faults = List<Fault>()
  layers.push(puzzle.picture.shape.edges)
  for patch in overlay(layers) {
    is_inside = patch.covers.any(cover => cover.layer == placements.size)
    pieces = patch.covers.filter_map(cover => placements.get(cover.layer)?.piece).sorted()
    if pieces.is_empty() { faults.push(:gap(patch.region)) }
    if pieces.size > 1 { faults.push(:overlap(pieces, patch.region)) }
    if not is_inside { faults.push(:outside(pieces, patch.region)) }
  }

  faults
}

// These are the faults of any arrangement that's still being built.
pub fn Fault.is_only_unfinished(self) -> Bool { self is :unused(_) | :gap(_) }

pub fn Fault.explain(self, puzzle: Puzzle) -> Text {
  match self {
    :unused(piece) => "Not placed: {names(puzzle, [piece])}"
    :repeated(piece, times) => "Placed {times} times: {names(puzzle, [piece])}"
    :flipped(piece) => "Flipped, though flips aren't allowed: {names(puzzle, [piece])}"
    :overlap(pieces, at) => "Overlap of {names(puzzle, pieces)}: {extent(at)}"
    :outside(pieces, at) => "Outside the silhouette, under {names(puzzle, pieces)}: {extent(at)}"
    :gap(at) => "Gap: {extent(at)}"
  }
}

fn names(puzzle: Puzzle, pieces: [Size]) -> Text {
  pieces.map(piece => puzzle.pieces[piece].name).join(" and ")
}

fn extent(at: Region) -> Text {
  outlines = boundary.outlines(at).map(corners => corners.map(spot => "{spot}").join(" "))
  "area {at.area()}, with corners {outlines.join(", less a hole with corners ")}"
}
