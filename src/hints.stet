// Works out what a player should do next.
import ./board { Board }
import ./boundary
import ./faults { Fault }
import ./overlay
import ./puzzle { Placement, Puzzle }
import ./region { Spot }
import ./search { Outcome, Verdict }
import ./sectors { Sectors }
import ./solution { Solution }

pub type Advice =
  | solved
  // The pieces that are down break a rule.
  | mend(List<Fault>)
  // `next` fills `corner`, and is part of a solution that keeps every piece that's down.
  | place(corner: Spot, next: Placement)
  // Says of each piece that's down whether there's a solution with it and the earlier ones that
  // stay. If `stays` is none, a search for that was stopped.
  | dead_end(stays: List<Bool>?)
  // The picture is impossible, or the search was stopped.
  | no_solution(Outcome)

// The placements that stay, of as many as `stays` speaks of.
spec fn staying(placed: [Placement], stays: [Bool]) -> [Placement] {
  claim result.size <= stays.size

  if stays.is_empty() or stays.size > placed.size { return [] }
  last = stays.size - 1
  earlier = staying(placed, stays[..last])
  if stays[last] { earlier + [placed[last]] } else { earlier }
}

proof fn all_stay(placed: [Placement], stays: [Bool]) {
  require stays.size <= placed.size, every each in stays { each }

  claim staying(placed, stays) == placed[..stays.size]

  if not stays.is_empty() { all_stay(placed, stays[..stays.size - 1]) }
}

// Whether the next placement is known to be a dead end, after the earlier ones that stay.
spec fn must_go(puzzle: Puzzle, placed: [Placement], earlier: [Bool], max_steps: Int?) -> Bool {
  earlier.size < placed.size
    and search.first(puzzle, staying(placed, earlier) + [placed[earlier.size]], max_steps).1
        .verdict()
      == :impossible
}

// What stays can be finished, and no piece that's taken back could have stayed.
spec fn is_way_back(puzzle: Puzzle, placed: [Placement], stays: [Bool], max_steps: Int?) -> Bool {
  stays.size == placed.size
    and stays.has(false)
    and search.first(puzzle, staying(placed, stays), max_steps).0 is not none
    and every at, does_stay in stays {
      does_stay or must_go(puzzle, placed, stays[..at], max_steps)
    }
}

pub fn advise(puzzle: Puzzle, placed: [Placement], max_steps: Int?) -> Advice {
  claim if result is :solved { Solution.of(puzzle, placed) is not none }

  // A hint never leads to a dead end: it's the next move of a solution.
  claim if result is :place(_, next) {
    search.first(puzzle, placed, max_steps).0 is some(whole)
      and (placed + [next]).is_prefix_of(whole.placements)
      and Solution.of(puzzle, whole.placements) is not none
  }

  // A stopped search never counts against a move.
  claim if result is :dead_end(_) {
    search.first(puzzle, placed, max_steps).1.verdict() == :impossible
  }

  claim if result is :dead_end(some(stays)) { is_way_back(puzzle, placed, stays, max_steps) }

  claim if result is :no_solution(outcome) and outcome.verdict() != :undecided {
    search.first(puzzle, placed[..0], max_steps).1.verdict() == :impossible
  }

  found = faults.find(puzzle, placed)
  if found.is_empty() { return :solved }
  if not found.all(fault => fault.is_only_unfinished()) {
    return :mend(found.filter(fault => not fault.is_only_unfinished()))
  }

  (completed, outcome) = search.first(puzzle, placed, max_steps)
  if completed is some(whole) { return next_step(puzzle, placed, whole) }
  if placed.is_empty() or outcome.verdict() == :undecided { return :no_solution(outcome) }

  way_back(puzzle, placed, max_steps)
}

fn way_back(puzzle: Puzzle, placed: [Placement], max_steps: Int?) -> Advice {
  proved require not placed.is_empty()
  proved require search.first(puzzle, placed, max_steps).1.verdict() == :impossible
  claim match result {
    :dead_end(some(stays)) => is_way_back(puzzle, placed, stays, max_steps)
    :dead_end(none) => true
    :no_solution(_) => search.first(puzzle, placed[..0], max_steps).1.verdict() == :impossible
    else => false
  }

  // If the first few pieces can stay together, none of them needs a search of its own. They're
  // found from the end, since a search with more pieces down is far quicker.
  var keep = placed.size - 1, with_next = Verdict.impossible
  var outcome = search.first(puzzle, placed[..keep], max_steps).1
  while keep > 0 and outcome.verdict() != :buildable {
    invariant 0 <= keep < placed.size and with_next != :buildable
    invariant outcome == search.first(puzzle, placed[..keep], max_steps).1
    invariant with_next == search.first(puzzle, placed[..keep + 1], max_steps).1.verdict()

    with_next = outcome.verdict()
    keep -= 1
    outcome = search.first(puzzle, placed[..keep], max_steps).1
  }

  if outcome.verdict() == :impossible { return :no_solution(outcome) }
  if with_next == :undecided { return :dead_end(none) }

  var kept = copy placed[..keep], stays = List.filled(keep, true)
  proof all_stay(placed, stays)
  prove staying(placed, stays) + [placed[keep]] == placed[..keep + 1]
  prove must_go(puzzle, placed, stays, max_steps)
  spec start = stays
  stays.push(false)
  prove stays[..keep] == start
  for at in keep + 1..placed.size {
    invariant stays.size == at and not stays[keep] and kept == staying(placed, stays)
    invariant (kept.is_empty() and outcome.verdict() == :undecided)
      or search.first(puzzle, kept, max_steps).0 is not none
    invariant every each, does_stay in stays {
      does_stay or must_go(puzzle, placed, stays[..each], max_steps)
    }

    verdict = search.first(puzzle, copy kept + [placed[at]], max_steps).1.verdict()
    if verdict == :undecided { return :dead_end(none) }
    if verdict == :buildable { kept.push(placed[at]) }
    spec before = stays
    stays.push(verdict == :buildable)
    prove stays[..at] == before
    prove every each in 0..at { stays[..each] == before[..each] }
  }

  // With nothing kept, it still has to be known that the picture can be built.
  if kept.is_empty() and outcome.verdict() == :undecided { return :dead_end(none) }
  :dead_end(stays)
}

// The search puts each piece into a corner, and starts with the corners that leave least choice.
fn next_step(puzzle: Puzzle, placed: [Placement], whole: Solution) -> Advice {
  board = Board.new(puzzle, placed)
  own = boundary.corners(overlay.enclosed(whole.edges[placed.size]))
  corner = board.corners.first_where(free => {
    own.any(each => each.spot == free.spot and fills_convex_angle(each.sectors, free.sectors))
  }) else panic("the search put this piece in a corner")

  :place(corner.spot, whole.placements[placed.size])
}

fn fills_convex_angle(piece: Sectors, free: Sectors) -> Bool {
  free.angles().any(angle => angle.is_convex() and piece.has(angle.start))
}
