// Fills a silhouette corner by corner, and backs up when a corner can't be filled.
import ./board { Board, Undo }
import ./dead_ends { DeadEnds }
import ./groups { Groups }
import ./puzzle { Placement, Puzzle }
import ./rings { Rings }
import ./rooms
import ./seams
import ./solution { Solution }
import ./stock { Move, Stock }

// A step puts down one piece. None means that there's no limit. With `is_distinct`, a solution
// that's alike to an earlier one isn't passed on, and doesn't count toward `solutions`.
pub data Limits { solutions: Int? = none, steps: Int? = none, is_distinct: Bool = false }

// Only `finished` means that every permitted placement has been accounted for.
pub type Ending = finished | found_enough | out_of_steps

// Only a search can make one. `counted` is how many of the solutions that it found were passed on.
pub type Outcome {
  pub readonly found: Int,
  pub readonly counted: Int,
  pub readonly steps: Int,
  pub readonly ending: Ending,
}

pub type Verdict = buildable | impossible | undecided

pub fn Outcome.verdict(self) -> Verdict {
  claim (result == :impossible) == (@ending == :finished and @found <= 0)
  claim (result == :buildable) == (@found > 0)

  if @found > 0 { :buildable } else if @ending == :finished { :impossible } else { :undecided }
}

// A survey of the whole position costs far more than a step, so it's only made now and then.
const steps_per_survey = 1000

// A move that has been made, and the others for the same corner that are still to be tried.
data Choice { move: Move, undo: Undo, untried: List<Move>, found_before: Int, steps_before: Int }

// Passes each solution that's counted to `on_solution` once, with its pieces in the order that they
// were put down. The search builds on `placed`, which has to be free of faults, apart from being
// incomplete.
pub fn run<E>(
  puzzle: Puzzle,
  placed: [Placement],
  limits: Limits,
  on_solution: fn(Solution) fails E,
) -> Outcome {
  // Only what passes the check, for this puzzle, is counted.
  claim before Solution.of(against, _) { against == puzzle }
  claim if succeeds {
    result.found == Solution.of.calls.size
      and every Solution.of returned checked { checked is not none }
  }

  // If there's any solution, there's a distinct one.
  claim if succeeds { min(result.found, 1) <= result.counted <= result.found }
  claim if succeeds and not limits.is_distinct { result.counted == result.found }

  // Each solution is sorted by this silhouette's symmetries, and each new group is counted.
  claim before Groups.new(silhouette) { silhouette == puzzle.picture.shape }
  claim if succeeds and limits.is_distinct {
    Groups.add.calls.size == result.found
      and result.counted == Groups.add.calls.count(call => call.result == true)
  }

  if puzzle.area_of_pieces() != puzzle.picture.shape.region.area() {
    return Outcome { found: 0, counted: 0, steps: 0, ending: :finished }
  }

  spare = puzzle.unused_pieces(placed)
  stock = Stock.new(puzzle, spare)
  var board = Board.new(puzzle, placed)
  var left = stock.counts(), choices = List<Choice>(), found = 0, counted = 0, steps = 0
  var dead_ends = DeadEnds.new(), rings = Rings.new(puzzle, stock), next_survey = steps_per_survey
  var groups: Groups? = if limits.is_distinct { Groups.new(puzzle.picture.shape) } else { none }
  loop {
    invariant min(found, 1) <= counted <= found
    invariant if found == 0 and groups is some(known) { known.is_empty() }
    invariant (groups is not none) == limits.is_distinct
    invariant if limits.is_distinct {
      Groups.add.calls.size == found
        and counted == Groups.add.calls.count(call => call.result == true)
    }

    var untried = List<Move>()
    if choices.size == spare.size {
      placements = copy placed + stock.placements(choices.map(choice => choice.move))
      solution = Solution.of(puzzle, placements) else panic("a full board is a solution")
      found += 1
      is_new = if edit groups is some(known) { known.add(solution) } else { true }
      if is_new {
        on_solution(solution)
        counted += 1
      }
    } else if not dead_ends.has(board.corners, left) {
      untried = board.moves(stock, left)
    }

    // The first position that this backs out of had no moves, so it isn't worth remembering.
    var had_moves = false
    while untried.is_empty() {
      last = choices.pop() else return Outcome { found, counted, steps, ending: :finished }
      if had_moves and found == last.found_before {
        dead_ends.add(board.corners, left, steps - last.steps_before)
      }

      had_moves = true
      left[last.move.kind] += 1
      board.lift(take last.undo)
      untried = take last.untried

      // If a survey rules a position out, the one before is surveyed too, and so on to the cause.
      if steps >= next_survey and not untried.is_empty() {
        down = copy placed + stock.placements(choices.map(choice => choice.move))
        if seams.has_unmatched_edge(board.corners, stock, left)
            or rooms.has_misfit(puzzle, down)
            or rings.have_unfillable_hole(puzzle, down, board, stock, left, steps) {
          untried.clear()
        } else {
          next_survey = steps + steps_per_survey
        }
      }
    }

    if counted == limits.solutions {
      return Outcome { found, counted, steps, ending: :found_enough }
    }

    if steps == limits.steps {
      return Outcome { found, counted, steps, ending: :out_of_steps }
    }

    move = untried.remove(0)
    left[move.kind] -= 1
    choices.push(Choice {
      move,
      undo: board.place(stock.stamps[move.stamp], move.shift),
      untried,
      found_before: found,
      steps_before: steps,
    })

    steps += 1
  }
}

// Returns the first solution that builds on `placed`, if the search finds one.
pub fn first(puzzle: Puzzle, placed: [Placement], max_steps: Int?) -> (Solution?, Outcome) {
  claim (result.0 is not none) == (result.1.found > 0)
  claim if result.0 is some(solution) {
    placed.is_prefix_of(solution.placements)
      and Solution.of(puzzle, solution.placements) is not none
  }

  var found: Solution? = none
  outcome = run(puzzle, placed, Limits { solutions: 1, steps: max_steps }, each => { found = each })
  (found, outcome)
}
