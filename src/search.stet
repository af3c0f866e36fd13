// Fills a silhouette corner by corner, and backs up when a corner can't be filled.
import ./board { Undo }
import ./dead_ends { DeadEnds }
import ./groups { Groups }
import ./position { Position }
import ./pruning { Pruner }
import ./puzzle { Placement, Puzzle }
import ./solution { Solution }
import ./stock { Move }

// A step puts down one piece. None means that there's no limit. With `is_distinct`, a solution
// that's alike to an earlier one isn't passed on, and doesn't count toward `solutions`.
pub data Limits { solutions: Int? = none, steps: Int? = none, is_distinct: Bool = false }

// Only `finished` means that every permitted placement has been accounted for.
pub type Ending = finished | found_enough | out_of_steps

// Only a search can make one. `counted` is how many of the solutions that it found were passed on.
pub type Outcome {
  pub readonly found: Int,
  pub readonly counted: Int,
  pub readonly steps: Int,
  pub readonly ending: Ending,
}

pub type Verdict = buildable | impossible | undecided

pub fn Outcome.verdict(self) -> Verdict {
  claim (result == :impossible) == (@ending == :finished and @found <= 0)
  claim (result == :buildable) == (@found > 0)

  if @found > 0 { :buildable } else if @ending == :finished { :impossible } else { :undecided }
}

// A move that has been made, and the others for the same corner that are still to be tried.
data Choice { undo: Undo, untried: List<Move>, found_before: Int, steps_before: Int }

// Passes each solution that's counted to `on_solution` once, with its pieces in the order that they
// were put down. The search builds on `placed`, which has to be free of faults, apart from being
// incomplete.
pub fn run<E>(
  puzzle: Puzzle,
  placed: [Placement],
  limits: Limits,
  on_solution: fn(Solution) fails E,
) -> Outcome {
  // Only what passes the check, for this puzzle, is counted.
  claim before Solution.of(against, _) { against == puzzle }
  claim if succeeds {
    result.found == Solution.of.calls.size
      and every Solution.of returned checked { checked is not none }
  }

  // If there's any solution, there's a distinct one.
  claim if succeeds { min(result.found, 1) <= result.counted <= result.found }
  claim if succeeds and not limits.is_distinct { result.counted == result.found }

  // Each solution is sorted by this silhouette's symmetries, and each new group is counted.
  claim before Groups.new(silhouette) { silhouette == puzzle.picture.shape }
  claim if succeeds and limits.is_distinct {
    Groups.add.calls.size == result.found
      and result.counted == Groups.add.calls.count(call => call.result == true)
  }

  if puzzle.area_of_pieces() != puzzle.picture.shape.region.area() {
    return Outcome { found: 0, counted: 0, steps: 0, ending: :finished }
  }

  var position = Position.new(puzzle, placed), choices = List<Choice>()
  var found = 0, counted = 0, steps = 0, dead_ends = DeadEnds.new()
  var pruner = Pruner.new(position)
  var groups: Groups? = if limits.is_distinct { Groups.new(puzzle.picture.shape) } else { none }
  loop {
    invariant min(found, 1) <= counted <= found
    invariant if found == 0 and groups is some(known) { known.is_empty() }
    invariant (groups is not none) == limits.is_distinct
    invariant if limits.is_distinct {
      Groups.add.calls.size == found
        and counted == Groups.add.calls.count(call => call.result == true)
    }

    var untried = List<Move>()
    if position.has_every_piece_down() {
      solution = Solution.of(puzzle, position.placements()) else panic("a full board is a solution")
      found += 1
      is_new = if edit groups is some(known) { known.add(solution) } else { true }
      if is_new {
        on_solution(solution)
        counted += 1
      }
    } else if not dead_ends.has(position.board.corners, position.left) {
      untried = position.moves()
    }

    // The first position that this backs out of had no moves, so it isn't worth remembering.
    var had_moves = false
    while untried.is_empty() {
      last = choices.pop() else return Outcome { found, counted, steps, ending: :finished }
      if had_moves and found == last.found_before {
        dead_ends.add(position.board.corners, position.left, steps - last.steps_before)
      }

      had_moves = true
      position.take_back(take last.undo)
      untried = take last.untried
      if not untried.is_empty() and pruner.gives_up_on(position, steps) { untried.clear() }
    }

    if counted == limits.solutions {
      return Outcome { found, counted, steps, ending: :found_enough }
    }

    if steps == limits.steps {
      return Outcome { found, counted, steps, ending: :out_of_steps }
    }

    undo = position.make(untried.remove(0))
    choices.push(Choice { undo, untried, found_before: found, steps_before: steps })
    steps += 1
  }
}

// Returns the first solution that builds on `placed`, if the search finds one.
pub fn first(puzzle: Puzzle, placed: [Placement], max_steps: Int?) -> (Solution?, Outcome) {
  claim (result.0 is not none) == (result.1.found > 0)
  claim if result.0 is some(solution) {
    placed.is_prefix_of(solution.placements)
      and Solution.of(puzzle, solution.placements) is not none
  }

  var found: Solution? = none
  outcome = run(puzzle, placed, Limits { solutions: 1, steps: max_steps }, each => { found = each })
  (found, outcome)
}
