// Makes small random puzzles, for the brute force to solve too. A seed always gives the same one.
import random
import ./brute_force { Sample }
import ./cell_shapes { Cells, cells_of, posed, positions, shifted, typed }
import ./grid
import ./model
import ./samples

// Several have the same area, and some are the same piece, or its mirror image, drawn another way.
table Kind       | corners: Str {
  half           | "0,0 1,0 0,1"
  redrawn_half   | "3,3 3,2 2,3"
  square         | "0,0 1,0 1,1 0,1"
  roof           | "0,0 2,0 1,1"
  slant          | samples.slant
  mirrored_slant | samples.mirrored_slant
  wedge          | "0,0 2,0 1,1 0,1"
  mirrored_wedge | "0,0 2,0 2,1 1,1"
  large_half     | "0,0 2,0 0,2"
  diamond        | "1,0 2,1 1,2 0,1"
  domino         | "0,0 2,0 2,1 0,1"
  notched_square | "0,0 2,0 1,1 2,2 0,2"
  bent_three     | "0,0 2,0 2,1 1,1 1,2 0,2"
  ring           | "0,0 3,0 3,3 0,3\nhole 1,1 2,1 1,2"
  pinched_ring   | "0,0 3,0 3,2 0,2\nhole 1,1 2,1 1,2"
}

// A kind is only drawn if it's in one of these lists. Those that come first are drawn most often.
const small_kinds: List<Kind> = [
  :half,
  :redrawn_half,
  :square,
  :roof,
  :slant,
  :mirrored_slant,
  :wedge,
  :mirrored_wedge,
  :large_half,
  :diamond,
  :domino,
]

const large_kinds: List<Kind> = [:notched_square, :bent_three, :ring, :pinched_ring]
const mixed_kinds: List<Kind> = small_kinds + large_kinds

const handed_kinds: List<Kind> = [
  :slant,
  :mirrored_slant,
  :half,
  :wedge,
  :mirrored_wedge,
  :slant,
  :redrawn_half,
]

const ringed_kinds: List<Kind> = [:pinched_ring, :half, :ring, :redrawn_half]

fn draw(kinds: [Kind], edit rng: random.Rng) -> Kind {
  kinds[min(rng.below(kinds.size), rng.below(kinds.size))]
}

fn cells_within(corners: Str) -> Cells {
  (outline, hole) = corners.cut_text("\nhole ")
  cut_out = if hole is some(inner) { cells_of(model.loop_of(inner)) } else { Cells() }
  cells_of(model.loop_of(outline)).filter(cell => not cut_out.has(cell))
}

const cells_by_kind: Map<Kind, Cells> = Map.of(Kind.all, kind => (kind, cells_within(kind.corners)))

fn Kind.cells(self) -> Cells { cells_by_kind[self] }

pub fn sample(seed: Int) -> Sample { pile(seed, mixed_kinds, chance_of_flips: 0.5) }

// Most of its pieces are slants and wedges of either hand, and some of their twins are face up.
pub fn marked_sample(seed: Int) -> Sample {
  marked(pile(seed, handed_kinds, chance_of_flips: 0.8), seed)
}

// It has rings, whose holes are filled by half squares or are holes in the picture.
pub fn ringed_sample(seed: Int) -> Sample {
  marked(pile(seed, ringed_kinds, chance_of_flips: 0.8), seed)
}

// Makes about half of the pieces face up.
pub fn marked(plain: Sample, seed: Int) -> Sample {
  var rng = random.new(~seed)
  face_up = List.filled_by(plain.pieces.size, at => at).filter(_ => rng.chance(0.5))
  marks = face_up.map(at => "\nfaceup p{at}").join("")
  Sample { ..plain, face_up, booklet: plain.booklet + marks }
}

// Piles up random pieces to make a silhouette, which often has holes, necks and parts that only
// meet at a point. Then it may swap a piece or forbid flips, which often makes it impossible.
fn pile(seed: Int, kinds: [Kind], chance_of_flips: F64) -> Sample {
  var rng = random.new(seed), chosen = List<Kind>(), silhouette = Cells()
  for _ in 0..rng.between(2, 7) {
    // Repeats are favored, as they make for more solutions.
    fresh = draw(kinds, edit rng)
    kind = if not chosen.is_empty() and rng.chance(0.3) { chosen[0] } else { fresh }
    var room = List<Cells>()
    for spot in model.triangles(0, 3) {
      if not rng.chance(0.2) { continue }
      room.append(positions(kind.cells(), true, (spot.x, spot.y)))
    }

    room.retain(cells => not cells.any(cell => silhouette.has(cell)))
    rng.shuffle(edit room)
    tightest = room.max_by(cells => contacts(cells, silhouette)) else continue
    chosen.push(kind)
    silhouette.extend(tightest)
  }

  if chosen.is_empty() { return pile(seed + 1, kinds, chance_of_flips) }
  if rng.chance(0.4) {
    alike = mixed_kinds.filter(kind => kind.cells().size == chosen[0].cells().size)
    chosen[0] = alike[rng.below(alike.size)]
  }

  allows_flips = rng.chance(chance_of_flips)
  var booklet = if allows_flips { "flips yes\n" } else { "flips no\n" }
  for at, kind in chosen { booklet.add("piece p{at} {kind.corners}\n") }
  booklet.add("picture pile {typed(silhouette)}")
  Sample {
    booklet,
    pieces: chosen.map(kind => kind.cells()),
    silhouette: silhouette.sorted(),
    allows_flips,
  }
}

fn contacts(cells: Cells, others: Cells) -> Int {
  cells.sum(((x, y)) => others.count(other => (other.0 - x).abs() + (other.1 - y).abs() == 2))
}

// Piles up small pieces, each with its images in one or two poses, around a corner or the middle
// of a square. An image is typed as it lies, so there's always a solution without flips.
pub fn symmetrical_sample(seed: Int) -> Sample {
  var rng = random.new(seed), pieces = List<Cells>(), silhouette = Cells()
  poses = List.filled_by(rng.between(1, 2), _ => grid.poses(true)[rng.between(1, 7)])
  middle = 2 * rng.below(2)
  for _ in 0..30 {
    near = model.triangles(-1, 2)[rng.below(36)]
    room = positions(draw(small_kinds, edit rng).cells(), true, (near.x, near.y))
    var images: List<Cells> = [room[rng.below(room.size)]], done = 0
    while done < images.size {
      for pose in poses {
        turned = posed(shifted(images[done], -middle, -middle), pose)
        images.push_unique(shifted(turned, middle, middle))
      }

      done += 1
    }

    covered = silhouette + images.flat_map(cells => cells)
    if pieces.size + images.size > 8 or Set.of(covered).size < covered.size { continue }
    pieces.append(images)
    silhouette = covered.sorted()
  }

  if pieces.is_empty() { return symmetrical_sample(seed + 1) }
  allows_flips = rng.chance(0.5)
  var booklet = if allows_flips { "flips yes\n" } else { "flips no\n" }
  for at, cells in pieces { booklet.add("piece p{at} {typed(cells)}\n") }
  Sample { booklet: "{booklet}picture pile {typed(silhouette)}", pieces, silhouette, allows_flips }
}
