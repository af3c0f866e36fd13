// Finds out what a puzzle maker needs to know about a picture before it's printed.
import ./puzzle { Puzzle }
import ./search { Limits, Outcome, Verdict }
import ./solution { Solution }

// What the opposite rule on flips would change.
pub table Remark   | text: Str {
  needs_a_flip     | "needs a flip"
  flip_would_solve | "a flip would solve it"
  undecided        | "flips undecided"
}

// `outcome` is that of a search for distinct solutions, and `first` is the first that it found.
pub data Finding { outcome: Outcome, first: Solution?, remark: Remark? }

// It stops at `wanted` distinct solutions.
pub fn examine(puzzle: Puzzle, wanted: Int?, max_steps: Int?) -> Finding {
  // The counts and the drawing are for this puzzle, and never for the opposite rule on flips.
  claim any search.run(searched, placed, limits, _) returned outcome {
    searched == puzzle
      and placed.is_empty()
      and limits == Limits { solutions: wanted, steps: max_steps, is_distinct: true }
      and outcome == result.outcome
  }

  claim (result.first is not none) == (result.outcome.found > 0)
  claim if result.first is some(solution) { Solution.of(puzzle, solution.placements) is not none }

  claim (result.remark == :needs_a_flip)
    == (puzzle.allows_flips
      and result.outcome.found > 0
      and search.first(Puzzle { ..puzzle, allows_flips: false }, [], max_steps).1.verdict()
        == :impossible)
  claim (result.remark == :flip_would_solve)
    == (not puzzle.allows_flips
      and result.outcome.verdict() == :impossible
      and search.first(Puzzle { ..puzzle, allows_flips: true }, [], max_steps).1.verdict()
        == :buildable)

  var first: Solution? = none
  limits = Limits { solutions: wanted, steps: max_steps, is_distinct: true }
  outcome = search.run(puzzle, [], limits, solution => {
    if first is none { first = solution }
  })

  Finding { outcome, first, remark: remark_on_flips(puzzle, outcome.verdict(), max_steps) }
}

fn remark_on_flips(puzzle: Puzzle, verdict: Verdict, max_steps: Int?) -> Remark? {
  // Forbidding flips can only lose solutions, and allowing them can only gain some.
  could_change = verdict == if puzzle.allows_flips { :buildable } else { :impossible }
  if not could_change { return none }

  opposite = Puzzle { ..puzzle, allows_flips: not puzzle.allows_flips }
  match (verdict, search.first(opposite, [], max_steps).1.verdict()) {
    (_, :undecided) => :undecided
    (:buildable, :impossible) => :needs_a_flip
    (:impossible, :buildable) => :flip_would_solve
    else => none
  }
}

pub fn Finding.is_unique(self) -> Bool {
  claim if result { @outcome.ending == :finished }

  @outcome.ending == :finished and @outcome.counted == 1
}

pub fn Finding.was_stopped(self) -> Bool {
  @outcome.ending == :out_of_steps or @outcome.verdict() == :undecided or @remark == :undecided
}
