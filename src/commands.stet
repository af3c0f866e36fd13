// What each command does, once its files have been read.
import ./arrangement
import ./booklet { Booklet }
import ./faults { Fault }
import ./hints
import ./puzzle { Placement, Puzzle }
import ./search { Limits, Outcome, Verdict }
import ./region { Spot }
import ./scene { Scene }
import ./text_drawing
import ./wording

pub table Answer | exit_code: u8 {
  yes            | 0
  no             | 1
  undecided      | 3
}

// A search that was stopped hasn't answered the whole question, even if it found something.
fn answer_for(outcome: Outcome) -> Answer {
  if outcome.ending == :out_of_steps { return :undecided }
  if outcome.verdict() == :impossible { :no } else { :yes }
}

// The next search may take long, so nothing is left waiting in a buffer.
fn say(text: Str) {
  Console.print(text)
  _ = Stdout.flush()
}

pub fn show(book: Booklet) -> Answer {
  for index, piece in book.pieces {
    say("Piece {piece.name}, area {piece.shape.region.area()}")
    say("{text_drawing.draw(scene.of_piece(index, piece))}\n")
  }

  for picture in book.pictures {
    say("Picture {picture.name}, area {picture.shape.region.area()}")
    say("{text_drawing.draw(scene.of_picture(picture))}\n")
  }

  :yes
}

pub fn verify(book: Booklet, max_steps: Int?) -> Answer {
  var verdicts = List<Verdict>()
  for picture in book.pictures {
    puzzle = book.puzzle(picture)
    (_, outcome) = search.first(puzzle, [], max_steps)
    say(wording.verdict(puzzle, outcome))
    verdicts.push(outcome.verdict())
  }

  built = verdicts.count(verdict => verdict == :buildable)
  say("Built {built} of {verdicts.size.with_noun("picture", "pictures")}.")
  if verdicts.has(:impossible) { :no } else if verdicts.has(:undecided) { :undecided } else { :yes }
}

pub fn count(puzzle: Puzzle, max_steps: Int?) -> Answer {
  outcome = search.run(puzzle, [], Limits { steps: max_steps }, _ => {})
  say(wording.count(puzzle, outcome))
  answer_for(outcome)
}

// If `is_plain`, there are no drawings, and all but the placements are comments.
pub fn solve(puzzle: Puzzle, limits: Limits, is_plain: Bool) -> Answer {
  prefix = if is_plain { "# " } else { "" }
  var number = 0
  outcome = search.run(puzzle, [], limits, solution => {
    number += 1
    say("{prefix}Solution {number}")
    if not is_plain {
      say(text_drawing.draw(scene.of_arrangement(puzzle, solution.placements)))
    }

    say("{legend(puzzle, solution.placements)}\n")
  })

  say("{prefix}{wording.count(puzzle, outcome)}")
  answer_for(outcome)
}

pub fn check(puzzle: Puzzle, placements: [Placement]) -> Answer {
  found = faults.find(puzzle, placements)
  explain(puzzle, placements, found)
  name = puzzle.picture.name
  if found.is_empty() {
    say("{name}: solved. Every piece is used once, and the silhouette is covered exactly.")
    return :yes
  }

  say("{name}: not solved, with {found.size.with_noun("fault", "faults")}")
  :no
}

// 1 gives a corner to fill, 2 adds the piece that goes there, and 3 puts it in place.
pub type HintLevel = Int where 1 <= it <= 3, "has to be 1, 2 or 3"

pub fn hint(puzzle: Puzzle, placed: [Placement], level: HintLevel, max_steps: Int?) -> Answer {
  match hints.advise(puzzle, placed, max_steps) {
    :solved => {
      say("{puzzle.picture.name}: solved already")
      :yes
    }
    :mend(found) => {
      explain(puzzle, placed, found)
      say("Put that right first.")
      :no
    }
    :place(corner, next) => {
      give_hint(puzzle, placed, corner, next, level)
      :yes
    }
    :dead_end(keep) => {
      say("This is a dead end: no solution has these pieces where they are.")
      say(wording.way_back(puzzle, placed, keep))
      :no
    }
    :no_solution(outcome) => {
      say(wording.verdict(puzzle, outcome))
      answer_for(outcome)
    }
  }
}

fn give_hint(puzzle: Puzzle, placed: [Placement], corner: Spot, next: Placement, level: HintLevel) {
  var shown = copy placed
  if level == 3 { shown.push(next) }
  say(text_drawing.draw(Scene { ..scene.of_arrangement(puzzle, shown), pointer: corner }))
  if not shown.is_empty() { say(legend(puzzle, shown)) }
  say("\nHint 1: Fill the corner at {corner}, which is marked *.")
  if level >= 2 {
    say("Hint 2: Use the piece {puzzle.pieces[next.piece].name}.")
  }

  if level == 3 { say("Hint 3: {arrangement.line_for(puzzle, next)}") }
}

// Draws an arrangement, and lists its faults.
fn explain(puzzle: Puzzle, placements: [Placement], found: [Fault]) {
  var drawn = scene.of_arrangement(puzzle, placements)
  for fault in found { drawn.mark(fault) }
  say(text_drawing.draw(drawn))
  if not found.is_empty() { say(text_drawing.key) }
  if not placements.is_empty() { say(legend(puzzle, placements)) }
  say("")
  for fault in found { say(fault.explain(puzzle)) }
}

// Lists the placements as an arrangement, with each one's letter in a comment.
fn legend(puzzle: Puzzle, placements: [Placement]) -> Text {
  rows = placements
    .sorted_by(each => each.piece)
    .map(each => (arrangement.line_for(puzzle, each), scene.letter(each.piece)))
  width = rows.map(row => row.0.char_count()).max() else 0
  rows.map(((line, letter)) => "{line.pad_end(width)}  # {letter}").join("\n")
}
