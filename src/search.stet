// Finds and counts a puzzle's solutions, by filling its silhouette corner by corner. The moves come
// from backtracking.stet, and the reasons to give up on a position early are in pruning.stet.
import ./backtracking { Backtracker }
import ./groups { Groups }
import ./position { Position }
import ./puzzle { Placement, Puzzle }
import ./solution { Solution }

// A step puts down one piece. None means that there's no limit. With `is_distinct`, a solution
// that's alike to an earlier one isn't passed on, and doesn't count toward `solutions`.
pub data Limits { solutions: Int? = none, steps: Int? = none, is_distinct: Bool = false }

// Only `finished` means that every permitted placement has been accounted for.
pub type Ending = finished | found_enough | out_of_steps

// Only a search can make one. `counted` is how many of the solutions that it found were passed on.
pub type Outcome {
  pub readonly found: Int,
  pub readonly counted: Int,
  pub readonly steps: Int,
  pub readonly ending: Ending,
}

pub type Verdict = buildable | impossible | undecided

pub fn Outcome.verdict(self) -> Verdict {
  claim (result == :impossible) == (@ending == :finished and @found <= 0)
  claim (result == :buildable) == (@found > 0)

  if @found > 0 { :buildable } else if @ending == :finished { :impossible } else { :undecided }
}

// The solutions that a search has found. With `groups`, only the first of each group is counted.
type Tally { found: Size = 0, counted: Size = 0, groups: Groups? }
  claim min(@found, 1) <= @counted <= @found
  claim if @found == 0 and @groups is some(known) { known.is_empty() }

fn Tally.new(puzzle: Puzzle, is_distinct: Bool) -> Tally {
  Tally { groups: if is_distinct { Groups.new(puzzle.picture.shape) } else { none } }
}

// Returns whether the solution is counted.
fn Tally.add(edit self, solution: Solution) -> Bool {
  is_counted = if edit @groups is some(known) { known.add(solution) } else { true }
  @found += 1
  if is_counted { @counted += 1 }
  is_counted
}

fn Tally.outcome(self, steps: Int, ending: Ending) -> Outcome {
  Outcome { found: @found, counted: @counted, steps, ending }
}

// Passes each solution that's counted to `on_solution` once, with its pieces in the order that they
// were put down. The search builds on `placed`, which has to be free of faults, apart from being
// incomplete.
pub fn run<E>(
  puzzle: Puzzle,
  placed: [Placement],
  limits: Limits,
  on_solution: fn(Solution) fails E,
) -> Outcome {
  // Only what passes the check, for this puzzle, is counted.
  claim before Solution.of(against, _) { against == puzzle }
  claim if succeeds {
    result.found == Solution.of.calls.size
      and every Solution.of returned checked { checked is not none }
  }

  // If there's any solution, there's a distinct one.
  claim if succeeds { min(result.found, 1) <= result.counted <= result.found }
  claim if succeeds and not limits.is_distinct { result.counted == result.found }

  // Each solution is sorted by this silhouette's symmetries, and each new group is counted.
  claim before Groups.new(silhouette) { silhouette == puzzle.picture.shape }
  claim if succeeds and limits.is_distinct {
    Groups.add.calls.size == result.found
      and result.counted == Groups.add.calls.count(call => call.result == true)
  }

  if puzzle.area_of_pieces() != puzzle.picture.shape.region.area() {
    return Outcome { found: 0, counted: 0, steps: 0, ending: :finished }
  }

  var walk = Backtracker.new(Position.new(puzzle, placed))
  var tally = Tally.new(puzzle, limits.is_distinct)
  loop {
    invariant (tally.groups is not none) == limits.is_distinct
    invariant if limits.is_distinct {
      Groups.add.calls.size == tally.found
        and tally.counted == Groups.add.calls.count(call => call.result == true)
    }

    if walk.position.has_every_piece_down() {
      placements = walk.position.placements()
      solution = Solution.of(puzzle, placements) else panic("a full board is a solution")
      if tally.add(solution) { on_solution(solution) }
    }

    // A search with nothing left to try has finished, even if it has just reached a limit.
    if not walk.find_move() { return tally.outcome(walk.steps, :finished) }
    if tally.counted == limits.solutions { return tally.outcome(walk.steps, :found_enough) }
    if walk.steps == limits.steps { return tally.outcome(walk.steps, :out_of_steps) }
    walk.step()
  }
}

// Returns the first solution that builds on `placed`, if the search finds one.
pub fn first(puzzle: Puzzle, placed: [Placement], max_steps: Int?) -> (Solution?, Outcome) {
  claim (result.0 is not none) == (result.1.found > 0)
  claim if result.0 is some(solution) {
    placed.is_prefix_of(solution.placements)
      and Solution.of(puzzle, solution.placements) is not none
  }

  var found: Solution? = none
  outcome = run(puzzle, placed, Limits { solutions: 1, steps: max_steps }, each => { found = each })
  (found, outcome)
}
