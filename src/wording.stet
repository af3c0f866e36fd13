// Puts the outcome of a search into words.
import ./puzzle { Placement, Puzzle }
import ./search { Outcome }
import ./survey { Finding }

pub fn verdict(puzzle: Puzzle, outcome: Outcome) -> Text {
  answer = match outcome.verdict() {
    :buildable => "can be built"
    :impossible => "impossible {scope(puzzle)}. {reason(puzzle, outcome)}"
    :undecided => "undecided. {stopped(outcome)}"
  }

  "{puzzle.picture.name}: {answer}"
}

pub fn count(puzzle: Puzzle, outcome: Outcome, is_distinct: Bool) -> Text {
  if outcome.verdict() != :buildable { return verdict(puzzle, outcome) }
  name = puzzle.picture.name
  solutions = counted(outcome, is_distinct)
  match outcome.ending {
    :finished => "{name}: {solutions} {scope(puzzle)}"
    :found_enough => "{name}: at least {solutions}"
    :out_of_steps => "{name}: at least {solutions}. {stopped(outcome)}"
  }
}

fn counted(outcome: Outcome, is_distinct: Bool) -> Text {
  noun = if is_distinct { "distinct solution" } else { "solution" }
  outcome.counted.with_noun(noun, "{noun}s")
}

// A picture's line in a survey. `original` is the picture that it repeats.
pub fn finding(puzzle: Puzzle, found: Finding, original: Text?) -> Text {
  outcome = found.outcome
  solutions = counted(outcome, is_distinct: true)
  answer = match (outcome.verdict(), outcome.ending) {
    (:impossible, _) => "impossible {scope(puzzle)}"
    (:undecided, _) => "undecided (stopped)"
    (:buildable, :finished) => "{solutions} ({outcome.found.with_commas()} in all)"
    (:buildable, :found_enough) => "at least {solutions}"
    (:buildable, :out_of_steps) => "at least {solutions} (stopped)"
  }

  var line = "{puzzle.picture.name}: {answer}"
  if found.remark is some(remark) { line.add("; {remark.text}") }
  if original is some(name) { line.add("; repeats {name}") }
  line
}

// A survey's last line.
pub fn totals(findings: [Finding], repeats: Int) -> Text {
  built = findings.count(each => each.outcome.verdict() == :buildable).with_commas()
  unique = findings.count(each => each.is_unique()).with_commas()
  pictures = findings.size.with_noun("picture", "pictures")
  "Built {built} of {pictures}. Unique: {unique}. Repeats: {repeats.with_commas()}."
}

pub fn dead_end(puzzle: Puzzle) -> Text {
  "This is a dead end: it can't be finished {scope(puzzle)}."
}

// Says how to get out of a dead end, if it's known which placements can stay.
pub fn what_to_take_back(puzzle: Puzzle, placed: [Placement], stays: List<Bool>?) -> Text {
  known = stays else return "The search for how many to take back was stopped."
  var names = List<Text>()
  for at, each in placed {
    if not known[at] { names.push(puzzle.pieces[each.piece].name) }
  }

  "Take back {names.join(", ")}, and it can be finished."
}

// The notes for a drawing whose title says "impossible".
pub fn meaning_of_impossible(puzzle: Puzzle) -> List<Text> {
  ["Impossible means that there is no solution", scope(puzzle)]
}

// The placements that a count, or a claim of impossibility, is about.
fn scope(puzzle: Puzzle) -> Text {
  if not puzzle.allows_flips { return "on the grid with quarter turns and no flips" }
  face_up = puzzle.pieces.filter(piece => piece.is_face_up).map(piece => piece.name)
  exception = if face_up.is_empty() { "" } else { " (face up: {face_up.join(", ")})" }
  "on the grid with quarter turns and flips{exception}"
}

fn reason(puzzle: Puzzle, outcome: Outcome) -> Text {
  (pieces, picture) = (puzzle.area_of_pieces(), puzzle.picture.shape.region.area())
  if pieces != picture {
    return "The pieces have area {pieces}, and the silhouette {picture}."
  }

  "The search finished after {outcome.steps.with_noun("step", "steps")}."
}

fn stopped(outcome: Outcome) -> Text {
  "The search was stopped after {outcome.steps.with_noun("step", "steps")}."
}
