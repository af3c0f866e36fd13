// Works out what a player should do next.
import ./board { Board }
import ./boundary
import ./faults { Fault }
import ./overlay
import ./puzzle { Placement, Puzzle }
import ./region { Spot }
import ./search { Outcome }
import ./sectors { Sectors }
import ./solution { Solution }

pub type Advice =
  | solved
  // The pieces that are down break a rule.
  | mend(List<Fault>)
  // `next` fills `corner`, and is part of a solution that keeps every piece that's down.
  | place(corner: Spot, next: Placement)
  // There's a solution with the first `keep` of the pieces that are down, but none with more. If
  // `keep` is none, the search for it was stopped.
  | dead_end(keep: Size?)
  // The picture is impossible, or the search was stopped.
  | no_solution(Outcome)

pub fn advise(puzzle: Puzzle, placed: [Placement], max_steps: Int?) -> Advice {
  claim if result is :solved { Solution.of(puzzle, placed) is not none }

  // A hint never leads to a dead end: it's the next move of a solution.
  claim if result is :place(_, next) {
    search.first(puzzle, placed, max_steps).0 is some(whole)
      and (placed + [next]).is_prefix_of(whole.placements)
      and Solution.of(puzzle, whole.placements) is not none
  }

  // A stopped search never counts against a move.
  claim if result is :dead_end(_) {
    search.first(puzzle, placed, max_steps).1.verdict() == :impossible
  }

  claim if result is :dead_end(some(keep)) {
    keep < placed.size
      and search.first(puzzle, placed[..keep], max_steps).0 is not none
      and search.first(puzzle, placed[..keep + 1], max_steps).1.verdict() == :impossible
  }

  claim if result is :no_solution(outcome) and outcome.verdict() != :undecided {
    search.first(puzzle, placed[..0], max_steps).1.verdict() == :impossible
  }

  found = faults.find(puzzle, placed)
  if found.is_empty() { return :solved }
  if not found.all(fault => fault.is_only_unfinished()) {
    return :mend(found.filter(fault => not fault.is_only_unfinished()))
  }

  (completed, outcome) = search.first(puzzle, placed, max_steps)
  if completed is some(whole) { return next_step(puzzle, placed, whole) }
  if placed.is_empty() or outcome.verdict() == :undecided { return :no_solution(outcome) }

  for keep in reverse 0..placed.size {
    (_, earlier) = search.first(puzzle, placed[..keep], max_steps)
    match earlier.verdict() {
      :buildable => return :dead_end(keep)
      :undecided => return :dead_end(none)
      :impossible => if keep == 0 { return :no_solution(earlier) }
    }
  }

  panic("the search with no pieces down has answered")
}

// The search puts each piece into a corner, and starts with the corners that leave least choice.
fn next_step(puzzle: Puzzle, placed: [Placement], whole: Solution) -> Advice {
  board = Board.new(puzzle.picture.shape, whole.edges[..placed.size].flat_map(edges => edges))
  own = boundary.corners(overlay.enclosed(whole.edges[placed.size]))
  corner = board.corners.first_where(free => {
    own.any(each => each.spot == free.spot and fills_convex_angle(each.sectors, free.sectors))
  }) else panic("the search put this piece in a corner")

  :place(corner.spot, whole.placements[placed.size])
}

fn fills_convex_angle(piece: Sectors, free: Sectors) -> Bool {
  free.angles().any(angle => angle.is_convex() and piece.has(angle.start))
}
