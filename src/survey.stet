// Finds out what a puzzle maker needs to know about a picture before it's printed.
import ./puzzle { Puzzle }
import ./search { Limits, Outcome }
import ./solution { Solution }

// `outcome` is that of a search for distinct solutions, and `first` is the first that it found.
pub data Finding { outcome: Outcome, first: Solution? }

// It stops at `wanted` distinct solutions.
pub fn examine(puzzle: Puzzle, wanted: Int?, max_steps: Int?) -> Finding {
  var first: Solution? = none
  limits = Limits { solutions: wanted, steps: max_steps, is_distinct: true }
  outcome = search.run(puzzle, [], limits, solution => {
    if first is none { first = solution }
  })

  Finding { outcome, first }
}

pub fn Finding.is_unique(self) -> Bool { @outcome.ending == :finished and @outcome.counted == 1 }

pub fn Finding.was_stopped(self) -> Bool { @outcome.ending == :out_of_steps }
