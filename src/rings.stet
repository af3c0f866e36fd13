// A ring is a piece with holes. Wherever it goes, they have to be filled, by other pieces or by
// islands. An island is a hole in what's free: one of the picture's, or pieces that are down.
//
// The main search only finds that out after it has put the ring down, and then again for every way
// to place the other pieces. This fills just the holes, before their rings have a place.
import ./board { Board }
import ./dead_ends { DeadEnds }
import ./grid { Edge }
import ./overlay
import ./position { Position }
import ./puzzle { Puzzle }
import ./region { Region, Spot }
import ./stock { Stock }

// One of a ring's stamps, and a board on which just its holes are free.
data Mold { stamp: Size, holes: Board }

data Ring { kind: Size, area_of_holes: i128, molds: List<Mold> }

pub type Rings {
  // Those with more room inside are first, so a ring comes before any that could go in it.
  all: List<Ring>,
  // The steps that trials have taken.
  spent: Int = 0,
  // After a trial has run out of steps, there's none until the search has taken this many. That
  // saves up a larger allowance.
  resume_at: Int = 0,
}

// A large hole can be as hard as a picture, so the trials only get enough steps for small ones, and
// then a share of the search's.
const first_allowance = 1000
const search_steps_per_trial_step = 8

pub fn Rings.new(start: Position) -> Rings {
  Position { puzzle, stock, .. } = start
  all = List.filled_by(stock.counts().size, kind => ring_of(puzzle, stock, kind))
  Rings { all: all.filter_map(ring => ring).sorted_by(ring => -ring.area_of_holes) }
}

fn ring_of(puzzle: Puzzle, stock: Stock, kind: Size) -> Ring? {
  var ring = Ring { kind, area_of_holes: 0, molds: [] }
  for stamp in stock.stamps_of(kind) {
    edges = puzzle.edges_of(stock.placement(kind, stamp))
    (outside, holes) = surroundings(edges)
    if holes.is_empty() { return none }
    inside = Region { trapezoids: holes.flat_map(hole => hole.trapezoids) }
    ring.area_of_holes = inside.area().square_spots
    ring.molds.push(Mold {
      stamp,
      holes: Board.between(inside, [outside, overlay.enclosed(edges)]),
    })
  }

  ring
}

// Returns what's around the area that the edges enclose, and each of its holes. A hole may touch
// the outside at a point, since no piece could pass through that.
fn surroundings(edges: [Edge]) -> (Region, List<Region>) {
  frame = grid.Frame.around(edges.map(edge => edge.from)).with_margin(1)
  var regions = overlay.overlay([frame.edges() + grid.reversed(edges)]).map(patch => patch.region)
  outside = regions.remove(0)
  (outside, regions)
}

// Returns true only if the position can't be finished, because the holes of the rings that are left
// can't all be filled. The search has taken `steps` so far.
pub fn Rings.have_unfillable_hole(edit self, position: Position, steps: Int) -> Bool {
  Position { board, stock, left, .. } = position
  largest = @all.first_where(ring => left[ring.kind] > 0) else return false
  if steps < @resume_at { return false }

  allowance = first_allowance + steps / search_steps_per_trial_step - @spent
  var trial = Trial { board, stock, left, first_island: left.size, allowance }
  for island in surroundings(position.free_outline()).1 {
    if island.area().square_spots > largest.area_of_holes { continue }
    trial.stock.add_fixed(island)
    trial.left.push(1)
  }

  is_unfillable = not trial.may_fill_each_and_all(@all)
  @spent += allowance - trial.allowance
  if trial.allowance == 0 { @resume_at = 2 * steps }
  is_unfillable
}

// A search for a way to fill the holes. Each island is one more kind of piece, which can't be
// turned. Once the allowance of steps has run out, it takes everything to fit.
data Trial {
  board: Board,
  stock: Stock,
  left: List<Int>,
  first_island: Size,
  allowance: Int,
  dead_ends: DeadEnds = DeadEnds.new(),
}

// It takes everything to fit after this many pieces too, as each is a level of recursion.
const max_depth = 500

// Trying each kind alone, from the smallest, finds most faults before a large hole is started on.
fn Trial.may_fill_each_and_all(edit self, rings: [Ring]) -> Bool {
  for at in reverse 0..rings.size {
    if not @may_fill(rings[at..at + 1], depth: 0) { return false }
    @dead_ends = DeadEnds.new()
  }

  rings.size == 1 or @may_fill(rings, depth: 0)
}

// A ring that goes into another's hole is filled as part of that.
fn Trial.may_fill(edit self, rings: [Ring], depth: Int) -> Bool {
  ring = rings.first_where(each => @left[each.kind] > 0) else return true
  if @dead_ends.has(@board.corners, @left) { return false }

  @left[ring.kind] -= 1
  var fits = false
  for mold in ring.molds {
    var holes = copy mold.holes
    fits = @may_fill_rest(mold.stamp, edit holes, none, rings, depth)
    if fits { break }
  }

  @left[ring.kind] += 1
  if not fits { @dead_ends.add(@board.corners, @left, steps: 0) }
  fits
}

// Fills what's left of one ring's holes, and goes on to the other rings. `anchor` is where the ring
// has to be on the board, once it has an island in it.
fn Trial.may_fill_rest(
  edit self,
  stamp: Size,
  edit holes: Board,
  anchor: Spot?,
  rings: [Ring],
  depth: Int,
) -> Bool {
  if @allowance == 0 or depth == max_depth { return true }
  @allowance -= 1
  if holes.corners.is_empty() {
    shift = anchor else return @may_fill(rings, depth)
    undo = @board.place(@stock.stamps[stamp], shift)
    fits = @may_fill(rings, depth)
    @board.lift(undo)
    return fits
  }

  for move in holes.moves(@stock, @left) {
    var next = anchor
    if move.kind >= @first_island {
      shift = Spot { x: -move.shift.x, y: -move.shift.y }
      if (anchor else shift) != shift or not @board.has_room_for(@stock.stamps[stamp], shift) {
        continue
      }

      next = shift
    }

    @left[move.kind] -= 1
    undo = holes.place(@stock.stamps[move.stamp], move.shift)
    fits = @may_fill_rest(stamp, edit holes, next, rings, depth + 1)
    holes.lift(undo)
    @left[move.kind] += 1
    if fits { return true }
  }

  false
}
