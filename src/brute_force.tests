// Random puzzles, and a slow and obvious solver for them. A shape here is a sorted list of the
// triangles that it covers, each named by the x and y of a spot inside it.
import random
import ./grid { Edge, Pose }
import ./model
import ./puzzle { Placement }

pub type Cells = List<(Int, Int)>

// The triangles that each piece covers, with nothing to say which piece is which.
pub type Partition = List<Cells>

pub data Sample {
  booklet: Text,
  pieces: List<Cells>,
  silhouette: Cells,
  allows_flips: Bool,
  face_up: List<Int> = [],
}

// Several have the same area, and some are the same piece, or its mirror image, drawn another way.
const catalog: List<Text> = [
  "0,0 1,0 0,1",
  "3,3 3,2 2,3",
  "0,0 1,0 1,1 0,1",
  "0,0 2,0 1,1",
  "0,0 1,0 2,1 1,1",
  "1,0 2,0 1,1 0,1",
  "0,0 2,0 1,1 0,1",
  "0,0 2,0 2,1 1,1",
  "0,0 2,0 0,2",
  "1,0 2,1 1,2 0,1",
  "0,0 2,0 2,1 0,1",
  "0,0 2,0 1,1 2,2 0,2",
  "0,0 2,0 2,1 1,1 1,2 0,2",
  "0,0 3,0 3,3 0,3\nhole 1,1 2,1 1,2",
  "0,0 3,0 3,2 0,2\nhole 1,1 2,1 1,2",
]

pub fn cells_of(edges: [Edge]) -> Cells {
  model.triangles(-12, 16)
    .filter(spot => model.winding(edges, spot) != 0)
    .map(spot => (spot.x, spot.y))
    .sorted()
}

fn catalog_cells(entry: Str) -> Cells {
  (outline, hole) = entry.cut_text("\nhole ")
  cut_out = if hole is some(corners) { cells_of(model.loop_of(corners)) } else { Cells() }
  cells_of(model.loop_of(outline)).filter(cell => not cut_out.has(cell))
}

const shapes: List<Cells> = catalog.map(entry => catalog_cells(entry))

// Flips the piece, turns it clockwise, and shifts its leftmost and its topmost square to `at`.
pub fn placed(piece: Cells, placement: Placement) -> Cells {
  var cells = piece.map(((x, y)) => (if placement.pose.is_flipped { -x } else { x }, y))
  for _ in 0..placement.pose.turn.degrees by 90 { cells = cells.map(((x, y)) => (-y, x)) }
  left = cells.map(cell => cell.0.floor_div(4)).min() else panic("a piece has area")
  top = cells.map(cell => cell.1.floor_div(4)).min() else panic("a piece has area")
  (right, down) = (placement.at.x - left, placement.at.y - top)
  cells.map(((x, y)) => (x + 4 * right, y + 4 * down)).sorted()
}

// Returns every way to put a piece so that it covers `target`.
fn positions(piece: Cells, allows_flips: Bool, target: (Int, Int)) -> List<Cells> {
  var found = List<Cells>()
  for mirror in if allows_flips { [1, -1] } else { [1, 1] } {
    var turned = piece.map(((x, y)) => (x * mirror, y))
    for _ in 0..4 {
      turned = turned.map(((x, y)) => (y, -x))
      for (from_x, from_y) in turned {
        (right, down) = (target.0 - from_x, target.1 - from_y)
        if right % 4 != 0 or down % 4 != 0 { continue }
        found.push_unique(turned.map(((x, y)) => (x + right, y + down)).sorted())
      }
    }
  }

  found
}

// Returns every way to fill the silhouette under this rule on flips.
pub fn Sample.partitions(self, allows_flips: Bool) -> Set<Partition> {
  pieces = List.filled_by(@pieces.size, at => (@pieces[at], allows_flips and not @face_up.has(at)))
  fillings(pieces, @silhouette)
}

// Returns whether the moves break no rule, and the other pieces can fill what's left.
pub fn Sample.can_finish(self, moves: [Placement]) -> Bool {
  var rest = List<(Cells, Bool)>(), free = copy @silhouette
  for at, piece in @pieces {
    may_flip = @allows_flips and not @face_up.has(at)
    match moves.filter(move => move.piece == at) {
      [] => rest.push((piece, may_flip))
      [move] if may_flip or not move.pose.is_flipped => {
        cells = placed(piece, move)
        if not cells.all(cell => free.has(cell)) { return false }
        free.retain(cell => not cells.has(cell))
      }
      else => return false
    }
  }

  not fillings(rest, free).is_empty()
}

// Each piece comes with whether it may be flipped. The set drops the ways that only swap identical
// pieces.
fn fillings(pieces: List<(Cells, Bool)>, free: Cells) -> Set<Partition> {
  var found = Set<Partition>()
  if pieces.is_empty() and free.is_empty() { found.add([]) }
  target = free.first() else return found
  for at, (piece, may_flip) in pieces {
    var others = copy pieces
    _ = others.remove(at)
    for cells in positions(piece, may_flip, target) {
      if not cells.all(cell => free.has(cell)) { continue }
      for rest in fillings(others, free.filter(cell => not cells.has(cell))) {
        found.add((rest + [cells]).sorted())
      }
    }
  }

  found
}

pub fn sample(seed: Int) -> Sample { pile(seed, List.filled_by(shapes.size, at => at), 0.5) }

// Most of its pieces are slants and wedges of either hand, and some of their twins are face up.
pub fn marked_sample(seed: Int) -> Sample { pile(seed, [4, 5, 0, 6, 7, 4, 1], 0.8).marked(seed) }

// It has rings, whose holes are filled by half squares or are holes in the picture.
pub fn ringed_sample(seed: Int) -> Sample { pile(seed, [14, 0, 13, 1], 0.8).marked(seed) }

// Makes about half of the pieces face up.
pub fn Sample.marked(self, seed: Int) -> Sample {
  var rng = random.new(~seed)
  face_up = List.filled_by(@pieces.size, at => at).filter(_ => rng.chance(0.5))
  Sample { ..self, face_up, booklet: @booklet + face_up.map(at => "\nfaceup p{at}").join("") }
}

// Piles up random pieces to make a silhouette, which often has holes, necks and parts that only
// meet at a point. Then it may swap a piece or forbid flips, which often makes it impossible.
// `kinds` are places in the catalog.
fn pile(seed: Int, kinds: [Int], chance_of_flips: F64) -> Sample {
  var rng = random.new(seed), chosen = List<Int>(), silhouette = Cells()
  for _ in 0..rng.between(2, 7) {
    // Repeats and the first kinds, which are small, are favored, as they make for more solutions.
    fresh = kinds[min(rng.below(kinds.size), rng.below(kinds.size))]
    kind = if not chosen.is_empty() and rng.chance(0.3) { chosen[0] } else { fresh }
    var room = List<Cells>()
    for spot in model.triangles(0, 3) {
      if not rng.chance(0.2) { continue }
      room.append(positions(shapes[kind], true, (spot.x, spot.y)))
    }

    room.retain(cells => not cells.any(cell => silhouette.has(cell)))
    rng.shuffle(edit room)
    tightest = room.max_by(cells => contacts(cells, silhouette)) else continue
    chosen.push(kind)
    silhouette.extend(tightest)
  }

  if chosen.is_empty() { return pile(seed + 1, kinds, chance_of_flips) }
  if rng.chance(0.4) {
    alike =
      List.filled_by(shapes.size, at => at).filter(at => shapes[at].size == shapes[chosen[0]].size)
    chosen[0] = alike[rng.below(alike.size)]
  }

  allows_flips = rng.chance(chance_of_flips)
  var booklet = if allows_flips { "flips yes\n" } else { "flips no\n" }
  for at, kind in chosen { booklet.add("piece p{at} {catalog[kind]}\n") }
  booklet.add("picture pile {halves(silhouette).join("\npart ")}")
  Sample {
    booklet,
    pieces: chosen.map(kind => shapes[kind]),
    silhouette: silhouette.sorted(),
    allows_flips,
  }
}

// Piles up small pieces, each with its images in one or two poses, around a corner or the middle
// of a square. An image is typed as it lies, so there's always a solution without flips.
pub fn symmetrical_sample(seed: Int) -> Sample {
  var rng = random.new(seed), pieces = List<Cells>(), silhouette = Cells()
  poses = List.filled_by(rng.between(1, 2), _ => grid.poses(true)[rng.between(1, 7)])
  middle = 2 * rng.below(2)
  for _ in 0..30 {
    near = model.triangles(-1, 2)[rng.below(36)]
    room = positions(shapes[min(rng.below(11), rng.below(11))], true, (near.x, near.y))
    var images: List<Cells> = [room[rng.below(room.size)]], done = 0
    while done < images.size {
      for pose in poses {
        turned = posed(shifted(images[done], -middle, -middle), pose)
        images.push_unique(shifted(turned, middle, middle))
      }

      done += 1
    }

    covered = silhouette + images.flat_map(cells => cells)
    if pieces.size + images.size > 8 or Set.of(covered).size < covered.size { continue }
    pieces.append(images)
    silhouette = covered.sorted()
  }

  if pieces.is_empty() { return symmetrical_sample(seed + 1) }
  allows_flips = rng.chance(0.5)
  var booklet = if allows_flips { "flips yes\n" } else { "flips no\n" }
  for at, cells in pieces { booklet.add("piece p{at} {typed(cells)}\n") }
  Sample { booklet: "{booklet}picture pile {typed(silhouette)}", pieces, silhouette, allows_flips }
}

pub fn typed(cells: Cells) -> Text { halves(cells).join("\npart ") }

// Flips and turns the cells around 0,0.
pub fn posed(cells: Cells, pose: Pose) -> Cells {
  var moved = cells.map(((x, y)) => (if pose.is_flipped { -x } else { x }, y))
  for _ in 0..pose.turn.degrees by 90 { moved = moved.map(((x, y)) => (-y, x)) }
  moved.sorted()
}

pub fn shifted(cells: Cells, right: Int, down: Int) -> Cells {
  cells.map(((x, y)) => (x + right, y + down))
}

// Returns where some of a silhouette's cells go, if the whole is put in a pose and its first cell
// is shifted back to where the first was.
fn image(cells: Cells, silhouette: Cells, pose: Pose) -> Cells {
  (x, y) = posed(silhouette, pose)[0]
  shifted(posed(cells, pose), silhouette[0].0 - x, silhouette[0].1 - y)
}

// Returns the poses that take the silhouette onto itself.
pub fn symmetries(silhouette: Cells) -> List<Pose> {
  grid.poses(true).filter(pose => image(silhouette, silhouette, pose) == silhouette)
}

// Returns whether a symmetry of the silhouette takes the one partition to the other.
pub fn are_alike(silhouette: Cells, one: Partition, other: Partition) -> Bool {
  symmetries(silhouette).any(pose => {
    one.map(cells => image(cells, silhouette, pose)).sorted() == other
  })
}

fn contacts(cells: Cells, others: Cells) -> Int {
  cells.sum(((x, y)) => others.count(other => (other.0 - x).abs() + (other.1 - y).abs() == 2))
}

// Returns the corners of half squares that together cover the cells.
fn halves(cells: Cells) -> List<Text> {
  var left = Set.of(cells), found = List<Text>()
  for (x, y) in cells.map(((x, y)) => (x.floor_div(4), y.floor_div(4))) {
    for (right, down) in [(0, 0), (1, 1), (1, 0), (0, 1)] {
      pair = [(4 * x + 2, 4 * y + 1 + 2 * down), (4 * x + 1 + 2 * right, 4 * y + 2)]
      if not pair.all(cell => left.has(cell)) { continue }
      left.retain(cell => not pair.has(cell))
      found.push("{x},{y + down} {x + 1},{y + down} {x + right},{y + 1 - down}")
    }
  }

  found
}
