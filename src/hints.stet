// Works out what a player should do next.
import ./board { Board }
import ./boundary
import ./faults { Fault }
import ./overlay
import ./puzzle { Placement, Puzzle }
import ./region { Spot }
import ./search { Outcome, Verdict }
import ./sectors { Sectors }
import ./solution { Solution }

pub type Advice =
  | solved
  // The pieces that are down break a rule.
  | mend(List<Fault>)
  // `next` fills `corner`, and is part of a solution that keeps every piece that's down.
  | place(corner: Spot, next: Placement)
  // Says of each piece that's down whether there's a solution with it and the earlier ones that
  // stay. If `stays` is none, a search for that was stopped.
  | dead_end(stays: List<Bool>?)
  // The picture is impossible, or the search was stopped.
  | no_solution(Outcome)

// The placements that stay, of the first `count`.
spec fn staying(placed: [Placement], stays: [Bool], count: Int) -> [Placement] {
  if count <= 0 or count > placed.size { return [] }
  earlier = staying(placed, stays, count - 1)
  if stays.get(count - 1) == true { earlier + [placed[count - 1]] } else { earlier }
}

pub fn advise(puzzle: Puzzle, placed: [Placement], max_steps: Int?) -> Advice {
  claim if result is :solved { Solution.of(puzzle, placed) is not none }

  // A hint never leads to a dead end: it's the next move of a solution.
  claim if result is :place(_, next) {
    search.first(puzzle, placed, max_steps).0 is some(whole)
      and (placed + [next]).is_prefix_of(whole.placements)
      and Solution.of(puzzle, whole.placements) is not none
  }

  // A stopped search never counts against a move.
  claim if result is :dead_end(_) {
    search.first(puzzle, placed, max_steps).1.verdict() == :impossible
  }

  // What stays can be finished, and no piece that's taken back could have stayed.
  claim if result is :dead_end(some(stays)) {
    stays.size == placed.size
      and stays.has(false)
      and search.first(puzzle, staying(placed, stays, placed.size), max_steps).0 is not none
      and every at, each in placed {
        stays[at]
          or search.first(puzzle, staying(placed, stays, at) + [each], max_steps).1.verdict()
            == :impossible
      }
  }

  claim if result is :no_solution(outcome) and outcome.verdict() != :undecided {
    search.first(puzzle, placed[..0], max_steps).1.verdict() == :impossible
  }

  found = faults.find(puzzle, placed)
  if found.is_empty() { return :solved }
  if not found.all(fault => fault.is_only_unfinished()) {
    return :mend(found.filter(fault => not fault.is_only_unfinished()))
  }

  (completed, outcome) = search.first(puzzle, placed, max_steps)
  if completed is some(whole) { return next_step(puzzle, placed, whole) }
  if placed.is_empty() or outcome.verdict() == :undecided { return :no_solution(outcome) }

  way_back(puzzle, placed, max_steps)
}

// `placed` has to be a dead end.
fn way_back(puzzle: Puzzle, placed: [Placement], max_steps: Int?) -> Advice {
  // If the first few pieces can stay together, none of them needs a search of its own. They're
  // found from the end, since a search with more pieces down is far quicker.
  var keep = placed.size - 1, with_next = Verdict.impossible
  var outcome = search.first(puzzle, placed[..keep], max_steps).1
  while keep > 0 and outcome.verdict() != :buildable {
    with_next = outcome.verdict()
    keep -= 1
    outcome = search.first(puzzle, placed[..keep], max_steps).1
  }

  if outcome.verdict() == :impossible { return :no_solution(outcome) }
  if with_next == :undecided { return :dead_end(none) }

  var kept = copy placed[..keep], stays = List.filled_by(placed.size, at => at < keep)
  for at in keep + 1..placed.size {
    match search.first(puzzle, copy kept + [placed[at]], max_steps).1.verdict() {
      :buildable => {
        kept.push(placed[at])
        stays[at] = true
      }
      :undecided => return :dead_end(none)
      :impossible => {}
    }
  }

  // With nothing kept, it still has to be known that the picture can be built.
  if kept.is_empty() and outcome.verdict() == :undecided { return :dead_end(none) }
  :dead_end(stays)
}

// The search puts each piece into a corner, and starts with the corners that leave least choice.
fn next_step(puzzle: Puzzle, placed: [Placement], whole: Solution) -> Advice {
  board = Board.new(puzzle.picture.shape, whole.edges[..placed.size].flat_map(edges => edges))
  own = boundary.corners(overlay.enclosed(whole.edges[placed.size]))
  corner = board.corners.first_where(free => {
    own.any(each => each.spot == free.spot and fills_convex_angle(each.sectors, free.sectors))
  }) else panic("the search put this piece in a corner")

  :place(corner.spot, whole.placements[placed.size])
}

fn fills_convex_angle(piece: Sectors, free: Sectors) -> Bool {
  free.angles().any(angle => angle.is_convex() and piece.has(angle.start))
}
