// Works out what a player should do next.
part hints_proofs

import ./board { Board }
import ./boundary
import ./faults { Fault }
import ./overlay
import ./puzzle { Placement, Puzzle }
import ./region { Spot }
import ./search { Outcome, Verdict }
import ./sectors { Sectors }
import ./solution { Solution }

pub type Advice =
  | solved
  // The pieces that are down break a rule.
  | mend(List<Fault>)
  // `next` fills `corner`, and is part of a solution that keeps every piece that's down.
  | place(corner: Spot, next: Placement)
  // Says of each piece that's down whether there's a solution with it and the earlier ones that
  // stay. If `stays` is none, a search for that was stopped.
  | dead_end(stays: List<Bool>?)
  // The picture is impossible, or the search was stopped.
  | no_solution(Outcome)

// The placements that stay, of as many as `stays` speaks of.
spec fn staying(placed: [Placement], stays: [Bool]) -> [Placement] {
  claim result.size <= stays.size

  if stays.is_empty() or stays.size > placed.size { return [] }
  last = stays.size - 1
  earlier = staying(placed, stays[..last])
  if stays[last] { earlier + [placed[last]] } else { earlier }
}

// Whether the next placement is known to be a dead end, after the earlier ones that stay.
spec fn must_go(puzzle: Puzzle, placed: [Placement], earlier: [Bool], max_steps: Int?) -> Bool {
  earlier.size < placed.size
    and search.first(puzzle, staying(placed, earlier) + [placed[earlier.size]], max_steps).1
        .verdict()
      == :impossible
}

// None of the pieces that `stays` takes back could have stayed.
spec fn all_must_go(puzzle: Puzzle, placed: [Placement], stays: [Bool], max_steps: Int?) -> Bool {
  every at, does_stay in stays { does_stay or must_go(puzzle, placed, stays[..at], max_steps) }
}

// What stays can be finished, and no piece that's taken back could have stayed.
spec fn is_way_back(puzzle: Puzzle, placed: [Placement], stays: [Bool], max_steps: Int?) -> Bool {
  stays.size == placed.size
    and stays.has(false)
    and search.first(puzzle, staying(placed, stays), max_steps).0 is not none
    and all_must_go(puzzle, placed, stays, max_steps)
}

pub fn advise(puzzle: Puzzle, placed: [Placement], max_steps: Int?) -> Advice {
  claim if result is :solved { Solution.of(puzzle, placed) is not none }

  // A hint never leads to a dead end: it's the next move of a solution.
  claim if result is :place(_, next) {
    search.first(puzzle, placed, max_steps).0 is some(whole)
      and (placed + [next]).is_prefix_of(whole.placements)
      and Solution.of(puzzle, whole.placements) is not none
  }

  // A stopped search never counts against a move.
  claim if result is :dead_end(_) {
    search.first(puzzle, placed, max_steps).1.verdict() == :impossible
  }

  claim if result is :dead_end(some(stays)) { is_way_back(puzzle, placed, stays, max_steps) }

  claim if result is :no_solution(outcome) and outcome.verdict() != :undecided {
    search.first(puzzle, placed[..0], max_steps).1.verdict() == :impossible
  }

  found = faults.find(puzzle, placed)
  if found.is_empty() { return :solved }
  if not found.all(fault => fault.is_only_unfinished()) {
    return :mend(found.filter(fault => not fault.is_only_unfinished()))
  }

  (completed, outcome) = search.first(puzzle, placed, max_steps)
  if completed is some(whole) { return next_step(puzzle, placed, whole) }
  if placed.is_empty() or outcome.verdict() == :undecided { return :no_solution(outcome) }

  way_back(puzzle, placed, max_steps)
}

// The pieces are judged in order. One stays if the picture can be finished with it and the earlier
// ones that stay. All those before the first wrong one do, so they need no searches of their own.
fn way_back(puzzle: Puzzle, placed: [Placement], max_steps: Int?) -> Advice {
  proved require not placed.is_empty()
  proved require verdict_from(puzzle, placed, max_steps) == :impossible
  claim match result {
    :dead_end(some(stays)) => is_way_back(puzzle, placed, stays, max_steps)
    :dead_end(none) => true
    :no_solution(_) => search.first(puzzle, placed[..0], max_steps).1.verdict() == :impossible
    else => false
  }

  match find_blame(puzzle, placed, max_steps) {
    :picture(outcome) => :no_solution(outcome)
    :move(wrong) => :dead_end(which_stay(puzzle, placed, wrong, max_steps))
    :first_move_or_picture => {
      // Only a piece that can stay shows that the picture can be built.
      stays = which_stay(puzzle, placed, 0, max_steps)
      :dead_end(if stays?.has(true) == true { stays } else { none })
    }
    :unknown => :dead_end(none)
  }
}

// Where an arrangement that can't be finished first goes wrong.
type Blame =
  // The picture is impossible.
  | picture(Outcome)
  // It can be finished with all the moves before this one, but not with this one too.
  | move(index: Size)
  // It can't be finished with the first move, and the search from an empty board was stopped.
  | first_move_or_picture
  // A search that would have told was stopped.
  | unknown

// Takes pieces off from the end until the rest can be finished. Starting there is far quicker, as a
// search with more pieces down has less to try.
fn find_blame(puzzle: Puzzle, placed: [Placement], max_steps: Int?) -> Blame {
  proved require not placed.is_empty()
  proved require verdict_from(puzzle, placed, max_steps) == :impossible
  claim match result {
    :picture(_) => verdict_from(puzzle, placed[..0], max_steps) == :impossible
    :move(index) => index < placed.size
      and search.first(puzzle, placed[..index], max_steps).0 is not none
      and verdict_from(puzzle, placed[..index + 1], max_steps) == :impossible
    :first_move_or_picture => verdict_from(puzzle, placed[..1], max_steps) == :impossible
    :unknown => true
  }

  var was_dead_end = true  // Whether the search with one more piece down proved it a dead end.
  for count in reverse 1..placed.size {
    invariant was_dead_end == (verdict_from(puzzle, placed[..count], max_steps) == :impossible)

    verdict = verdict_from(puzzle, placed[..count], max_steps)
    if verdict == :buildable {
      return if was_dead_end { :move(count) } else { :unknown }
    }

    was_dead_end = verdict == :impossible
  }

  from_empty = search.first(puzzle, placed[..0], max_steps).1
  match from_empty.verdict() {
    :impossible => :picture(from_empty)
    :buildable if was_dead_end => :move(0)
    :undecided if was_dead_end => :first_move_or_picture
    :buildable | :undecided => :unknown
  }
}

// Says of each piece whether it stays, given the first that can't. Returns none if a search was
// stopped.
fn which_stay(puzzle: Puzzle, placed: [Placement], wrong: Size, max_steps: Int?) -> List<Bool>? {
  proved require wrong < placed.size
  proved require verdict_from(puzzle, placed[..wrong + 1], max_steps) == :impossible
  claim if result is some(stays)
      and (search.first(puzzle, placed[..wrong], max_steps).0 is not none
        or stays[wrong..].has(true)) {
    is_way_back(puzzle, placed, stays, max_steps)
  }

  var on_board = copy placed[..wrong], stays = List.filled(wrong, true)
  proof starts_right(puzzle, placed, stays, max_steps)
  stays.push(false)
  for at in wrong + 1..placed.size {
    invariant stays.size == at and not stays[wrong] and on_board == staying(placed, stays)
    invariant all_must_go(puzzle, placed, stays, max_steps)
    invariant (on_board == placed[..wrong] and not stays[wrong..].has(true))
      or search.first(puzzle, on_board, max_steps).0 is not none

    verdict = verdict_from(puzzle, copy on_board + [placed[at]], max_steps)
    if verdict == :undecided { return none }
    proof judges_next(puzzle, placed, stays, verdict == :buildable, max_steps)
    stays.push(verdict == :buildable)
    if verdict == :buildable { on_board.push(placed[at]) }
  }

  stays
}

// Says whether the picture can be finished with these pieces down.
fn verdict_from(puzzle: Puzzle, placed: [Placement], max_steps: Int?) -> Verdict {
  search.first(puzzle, placed, max_steps).1.verdict()
}

// The search puts each piece into a corner, and starts with the corners that leave least choice.
fn next_step(puzzle: Puzzle, placed: [Placement], whole: Solution) -> Advice {
  board = Board.new(puzzle, placed)
  own = boundary.corners(overlay.enclosed(whole.edges[placed.size]))
  corner = board.corners.first_where(free => {
    own.any(each => each.spot == free.spot and fills_convex_angle(each.sectors, free.sectors))
  }) else panic("the search put this piece in a corner")

  :place(corner.spot, whole.placements[placed.size])
}

fn fills_convex_angle(piece: Sectors, free: Sectors) -> Bool {
  free.angles().any(angle => angle.is_convex() and piece.has(angle.start))
}
