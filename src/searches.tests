// Runs the search for several modules' tests.
import ./brute_force { Partition }
import ./cell_shapes
import ./puzzle { Placement, Puzzle }
import ./samples { puzzle_of }
import ./search { Limits, Outcome }
import ./solution { Solution }

pub fn outcome_of(booklet: Str, limits: Limits = Limits {}) -> Outcome {
  search.run(puzzle_of(booklet), [], limits, _ => {})
}

fn finished(booklet: Str, is_distinct: Bool) -> Outcome {
  outcome = outcome_of(booklet, Limits { is_distinct })
  expect outcome.ending == :finished
  outcome
}

pub fn count(booklet: Str) -> Int { finished(booklet, is_distinct: false).found }

// Returns the number of distinct solutions, and the number in all.
pub fn count_distinct(booklet: Str) -> (Int, Int) {
  outcome = finished(booklet, is_distinct: true)
  (outcome.counted, outcome.found)
}

// Returns each solution that the search passes on, in order.
pub fn solutions(puzzle: Puzzle, placed: [Placement], limits: Limits) -> (List<Solution>, Outcome) {
  var found = List<Solution>()
  outcome = search.run(puzzle, placed, limits, solution => found.push(solution))
  (found, outcome)
}

// Returns a solution in the form that the brute force gives its own.
pub fn partition_of(solution: Solution) -> Partition {
  solution.edges.map(edges => cell_shapes.cells_of(edges)).sorted()
}

// Returns a part of each of the first `most` solutions. Bit n of `down` says if it has piece n.
pub fn parts_of_solutions(puzzle: Puzzle, down: Int, most: Int) -> List<List<Placement>> {
  solutions(puzzle, [], Limits { solutions: most }).0.map(solution => {
    solution.placements.filter(each => ((down >> each.piece) & 1) == 1)
  })
}
