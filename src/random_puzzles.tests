// Makes small random puzzles, for the brute force to solve too. A seed always gives the same one.
import random
import ./brute_force { Sample }
import ./cell_shapes { Cells, cells_of, posed, positions, shifted, typed }
import ./grid
import ./model

// Several have the same area, and some are the same piece, or its mirror image, drawn another way.
const catalog: List<Text> = [
  "0,0 1,0 0,1",
  "3,3 3,2 2,3",
  "0,0 1,0 1,1 0,1",
  "0,0 2,0 1,1",
  "0,0 1,0 2,1 1,1",
  "1,0 2,0 1,1 0,1",
  "0,0 2,0 1,1 0,1",
  "0,0 2,0 2,1 1,1",
  "0,0 2,0 0,2",
  "1,0 2,1 1,2 0,1",
  "0,0 2,0 2,1 0,1",
  "0,0 2,0 1,1 2,2 0,2",
  "0,0 2,0 2,1 1,1 1,2 0,2",
  "0,0 3,0 3,3 0,3\nhole 1,1 2,1 1,2",
  "0,0 3,0 3,2 0,2\nhole 1,1 2,1 1,2",
]

fn catalog_cells(entry: Str) -> Cells {
  (outline, hole) = entry.cut_text("\nhole ")
  cut_out = if hole is some(corners) { cells_of(model.loop_of(corners)) } else { Cells() }
  cells_of(model.loop_of(outline)).filter(cell => not cut_out.has(cell))
}

const shapes: List<Cells> = catalog.map(entry => catalog_cells(entry))

pub fn sample(seed: Int) -> Sample { pile(seed, List.filled_by(shapes.size, at => at), 0.5) }

// Most of its pieces are slants and wedges of either hand, and some of their twins are face up.
pub fn marked_sample(seed: Int) -> Sample { marked(pile(seed, [4, 5, 0, 6, 7, 4, 1], 0.8), seed) }

// It has rings, whose holes are filled by half squares or are holes in the picture.
pub fn ringed_sample(seed: Int) -> Sample { marked(pile(seed, [14, 0, 13, 1], 0.8), seed) }

// Makes about half of the pieces face up.
pub fn marked(plain: Sample, seed: Int) -> Sample {
  var rng = random.new(~seed)
  face_up = List.filled_by(plain.pieces.size, at => at).filter(_ => rng.chance(0.5))
  marks = face_up.map(at => "\nfaceup p{at}").join("")
  Sample { ..plain, face_up, booklet: plain.booklet + marks }
}

// Piles up random pieces to make a silhouette, which often has holes, necks and parts that only
// meet at a point. Then it may swap a piece or forbid flips, which often makes it impossible.
// `kinds` are places in the catalog.
fn pile(seed: Int, kinds: [Int], chance_of_flips: F64) -> Sample {
  var rng = random.new(seed), chosen = List<Int>(), silhouette = Cells()
  for _ in 0..rng.between(2, 7) {
    // Repeats and the first kinds, which are small, are favored, as they make for more solutions.
    fresh = kinds[min(rng.below(kinds.size), rng.below(kinds.size))]
    kind = if not chosen.is_empty() and rng.chance(0.3) { chosen[0] } else { fresh }
    var room = List<Cells>()
    for spot in model.triangles(0, 3) {
      if not rng.chance(0.2) { continue }
      room.append(positions(shapes[kind], true, (spot.x, spot.y)))
    }

    room.retain(cells => not cells.any(cell => silhouette.has(cell)))
    rng.shuffle(edit room)
    tightest = room.max_by(cells => contacts(cells, silhouette)) else continue
    chosen.push(kind)
    silhouette.extend(tightest)
  }

  if chosen.is_empty() { return pile(seed + 1, kinds, chance_of_flips) }
  if rng.chance(0.4) {
    alike =
      List.filled_by(shapes.size, at => at).filter(at => shapes[at].size == shapes[chosen[0]].size)
    chosen[0] = alike[rng.below(alike.size)]
  }

  allows_flips = rng.chance(chance_of_flips)
  var booklet = if allows_flips { "flips yes\n" } else { "flips no\n" }
  for at, kind in chosen { booklet.add("piece p{at} {catalog[kind]}\n") }
  booklet.add("picture pile {typed(silhouette)}")
  Sample {
    booklet,
    pieces: chosen.map(kind => shapes[kind]),
    silhouette: silhouette.sorted(),
    allows_flips,
  }
}

fn contacts(cells: Cells, others: Cells) -> Int {
  cells.sum(((x, y)) => others.count(other => (other.0 - x).abs() + (other.1 - y).abs() == 2))
}

// Piles up small pieces, each with its images in one or two poses, around a corner or the middle
// of a square. An image is typed as it lies, so there's always a solution without flips.
pub fn symmetrical_sample(seed: Int) -> Sample {
  var rng = random.new(seed), pieces = List<Cells>(), silhouette = Cells()
  poses = List.filled_by(rng.between(1, 2), _ => grid.poses(true)[rng.between(1, 7)])
  middle = 2 * rng.below(2)
  for _ in 0..30 {
    near = model.triangles(-1, 2)[rng.below(36)]
    room = positions(shapes[min(rng.below(11), rng.below(11))], true, (near.x, near.y))
    var images: List<Cells> = [room[rng.below(room.size)]], done = 0
    while done < images.size {
      for pose in poses {
        turned = posed(shifted(images[done], -middle, -middle), pose)
        images.push_unique(shifted(turned, middle, middle))
      }

      done += 1
    }

    covered = silhouette + images.flat_map(cells => cells)
    if pieces.size + images.size > 8 or Set.of(covered).size < covered.size { continue }
    pieces.append(images)
    silhouette = covered.sorted()
  }

  if pieces.is_empty() { return symmetrical_sample(seed + 1) }
  allows_flips = rng.chance(0.5)
  var booklet = if allows_flips { "flips yes\n" } else { "flips no\n" }
  for at, cells in pieces { booklet.add("piece p{at} {typed(cells)}\n") }
  Sample { booklet: "{booklet}picture pile {typed(silhouette)}", pieces, silhouette, allows_flips }
}
