// What each command does, once its files have been read.
import io
import ./arrangement
import ./booklet { Booklet }
import ./faults { Fault }
import ./hints
import ./puzzle { Placement, Puzzle }
import ./region { Spot }
import ./repeats { Originals }
import ./scene { Scene }
import ./search { Limits, Outcome, Verdict }
import ./solution { Solution }
import ./survey { Finding, examine }
import ./text_drawing
import ./wording

pub table Answer | exit_code: u8 {
  yes            | 0
  no             | 1
  undecided      | 3
}

// A search that was stopped hasn't answered the whole question, even if it found something.
fn answer_for(outcome: Outcome) -> Answer {
  claim (result == :no) == (outcome.ending == :finished and outcome.found <= 0)

  if outcome.ending == :out_of_steps { return :undecided }
  if outcome.verdict() == :impossible { :no } else { :yes }
}

// The next search may take long, so nothing is left waiting in a buffer. It fails if the text can't
// be written.
fn say(text: Str) { io.write_stdout("{text}\n") }

// The scenes for an SVG file, if one was asked for, and the notes at its foot. Every command adds
// at least one scene.
pub data Sheet { is_wanted: Bool, scenes: List<Scene> = [], notes: List<Text> = [] }

fn Sheet.add(edit self, take drawn: Scene) {
  if @is_wanted { @scenes.push(drawn) }
}

// Prints the scene too.
fn Sheet.draw(edit self, take drawn: Scene) {
  say(text_drawing.draw(drawn))
  @add(drawn)
}

// Adds the bare silhouette, for a search that has no solution to show.
fn Sheet.add_verdict(edit self, puzzle: Puzzle, outcome: Outcome) {
  title = "{puzzle.picture.name}: {outcome.verdict().name}"
  @add(Scene { ..scene.of_picture(puzzle.picture), title })

  // A sheet may be passed on alone. Its pictures all have the same pieces and rules.
  if outcome.verdict() == :impossible and @notes.is_empty() {
    @notes = wording.meaning_of_impossible(puzzle)
  }
}

// Adds a picture to the booklet's answer sheet.
fn Sheet.add_answer(edit self, puzzle: Puzzle, found: Solution?, outcome: Outcome) {
  match found {
    some(solution) => @add(scene.of_arrangement(puzzle, solution.placements))
    none => @add_verdict(puzzle, outcome)
  }
}

pub fn show(book: Booklet, edit sheet: Sheet) -> Answer {
  for index, piece in book.pieces {
    mark = if piece.is_face_up { ", face up" } else { "" }
    say("Piece {piece.name}, area {piece.shape.region.area()}{mark}")
    sheet.draw(scene.of_piece(index, piece))
    say("")
  }

  for picture in book.pictures {
    say("Picture {picture.name}, area {picture.shape.region.area()}")
    sheet.draw(scene.of_picture(picture))
    say("")
  }

  :yes
}

pub fn verify(book: Booklet, max_steps: Int?, edit sheet: Sheet) -> Answer {
  // Each picture is searched in turn, from an empty board.
  claim if succeeds { search.first.calls.size == book.pictures.size }
  claim before search.first(puzzle, placed, _) {
    placed.is_empty()
      and book.pictures.get(search.first.calls.size) == puzzle.picture
      and puzzle.pieces == book.pieces
  }

  claim if succeeds {
    (result == :yes) == every search.first returned searched { searched.0 is not none }
  }

  claim if succeeds {
    (result == :no) == any search.first returned (_, outcome) { outcome.verdict() == :impossible }
  }

  var verdicts = List<Verdict>()
  for picture in book.pictures {
    invariant verdicts.has(:impossible)
      == any search.first returned (_, outcome) { outcome.verdict() == :impossible }
    invariant (not verdicts.has(:impossible) and not verdicts.has(:undecided))
      == every search.first returned searched { searched.0 is not none }

    puzzle = book.puzzle(picture)
    (found, outcome) = search.first(puzzle, [], max_steps)
    say(wording.verdict(puzzle, outcome))
    verdicts.push(outcome.verdict())
    sheet.add_answer(puzzle, found, outcome)
  }

  built = verdicts.count(verdict => verdict == :buildable)
  say("Built {built} of {verdicts.size.with_noun("picture", "pictures")}.")
  if verdicts.has(:impossible) { :no } else if verdicts.has(:undecided) { :undecided } else { :yes }
}

spec fn is_built_in_full(found: Finding) -> Bool {
  found.outcome.found > 0 and found.outcome.ending != :out_of_steps and found.remark != :undecided
}

// Each count stops at `wanted` distinct solutions.
pub fn survey(book: Booklet, wanted: Int?, max_steps: Int?, edit sheet: Sheet) -> Answer {
  // Each picture is examined in turn, even one that's a repeat.
  claim if succeeds { examine.calls.size == book.pictures.size }
  claim before examine(puzzle, _, _) {
    book.pictures.get(examine.calls.size) == puzzle.picture and puzzle.pieces == book.pieces
  }

  claim if succeeds {
    (result == :no) == any examine returned found { found.outcome.verdict() == :impossible }
  }

  claim if succeeds {
    (result == :yes) == every examine returned found { is_built_in_full(found) }
  }

  var findings = List<Finding>(), originals = Originals.new(book.allows_flips), repeats = 0
  for picture in book.pictures {
    invariant findings.any(each => each.outcome.verdict() == :impossible)
      == any examine returned found { found.outcome.verdict() == :impossible }
    invariant findings.all(each => each.outcome.verdict() != :impossible and not each.was_stopped())
      == every examine returned found { is_built_in_full(found) }

    puzzle = book.puzzle(picture)
    finding = examine(puzzle, wanted, max_steps)
    original = originals.add(picture)
    if original is not none { repeats += 1 }
    say(wording.finding(puzzle, finding, original))
    sheet.add_answer(puzzle, finding.first, finding.outcome)
    findings.push(finding)
  }

  say(wording.totals(findings, repeats))
  if findings.any(each => each.outcome.verdict() == :impossible) { return :no }
  if findings.any(each => each.was_stopped()) { :undecided } else { :yes }
}

pub fn count(puzzle: Puzzle, limits: Limits, edit sheet: Sheet) -> Answer {
  outcome = search.run(puzzle, [], limits, _ => {})
  say(wording.count(puzzle, outcome, limits.is_distinct))
  sheet.add_verdict(puzzle, outcome)
  answer_for(outcome)
}

// If `is_plain`, there are no drawings, and all but the placements are comments.
pub fn solve(puzzle: Puzzle, limits: Limits, is_plain: Bool, edit sheet: Sheet) -> Answer {
  prefix = if is_plain { "# " } else { "" }
  var number = 0
  outcome = search.run(puzzle, [], limits, solution => {
    number += 1
    say("{prefix}Solution {number}")
    var drawn = scene.of_arrangement(puzzle, solution.placements)
    drawn.title.add(", solution {number}")
    if is_plain { sheet.add(drawn) } else { sheet.draw(drawn) }
    say("{legend(puzzle, solution.placements)}\n")
  })

  say("{prefix}{wording.count(puzzle, outcome, limits.is_distinct)}")
  if outcome.found == 0 { sheet.add_verdict(puzzle, outcome) }
  answer_for(outcome)
}

pub fn check(puzzle: Puzzle, placements: [Placement], edit sheet: Sheet) -> Answer {
  claim if succeeds {
    (result == :yes) == (Solution.of(puzzle, placements) is not none)
  }

  found = faults.find(puzzle, placements)
  explain(puzzle, placements, found, edit sheet)
  name = puzzle.picture.name
  if found.is_empty() {
    say("{name}: solved. Every piece is used once, and the silhouette is covered exactly.")
    return :yes
  }

  say("{name}: not solved, with {found.size.with_noun("fault", "faults")}")
  :no
}

// 1 gives a corner to fill, 2 adds the piece that goes there, and 3 puts it in place.
pub type HintLevel = Int where 1 <= it <= 3, "has to be 1, 2 or 3"

pub fn hint(
  puzzle: Puzzle,
  placed: [Placement],
  level: HintLevel,
  max_steps: Int?,
  edit sheet: Sheet,
) -> Answer {
  match hints.advise(puzzle, placed, max_steps) {
    :solved => {
      say("{puzzle.picture.name}: solved already")
      sheet.add(scene.of_arrangement(puzzle, placed))
      :yes
    }
    :mend(found) => {
      explain(puzzle, placed, found, edit sheet)
      say("Put that right first.")
      :no
    }
    :place(corner, next) => {
      give_hint(puzzle, placed, corner, next, level, edit sheet)
      :yes
    }
    :dead_end(stays) => {
      say(wording.dead_end(puzzle))
      say(wording.what_to_take_back(puzzle, placed, stays))
      sheet.add(scene.of_arrangement(puzzle, placed))
      :no
    }
    :no_solution(outcome) => {
      say(wording.verdict(puzzle, outcome))
      sheet.add_verdict(puzzle, outcome)
      answer_for(outcome)
    }
  }
}

fn give_hint(
  puzzle: Puzzle,
  placed: [Placement],
  corner: Spot,
  next: Placement,
  level: HintLevel,
  edit sheet: Sheet,
) {
  var shown = copy placed
  if level == 3 { shown.push(next) }
  sheet.draw(Scene { ..scene.of_arrangement(puzzle, shown), pointer: corner })
  if not shown.is_empty() { say(legend(puzzle, shown)) }
  say("\nHint 1: Fill the corner at {corner}, which is marked *.")
  if level >= 2 {
    say("Hint 2: Use the piece {puzzle.pieces[next.piece].name}.")
  }

  if level == 3 { say("Hint 3: {arrangement.line_for(puzzle, next)}") }
}

// Draws an arrangement, and lists its faults.
fn explain(puzzle: Puzzle, placements: [Placement], found: [Fault], edit sheet: Sheet) {
  var drawn = scene.of_arrangement(puzzle, placements)
  for fault in found { drawn.mark(fault) }
  sheet.draw(drawn)
  if not found.is_empty() { say(text_drawing.key) }
  if not placements.is_empty() { say(legend(puzzle, placements)) }
  say("")
  for fault in found { say(fault.explain(puzzle)) }
}

// Lists the placements as an arrangement, with each one's letter in a comment.
fn legend(puzzle: Puzzle, placements: [Placement]) -> Text {
  rows = placements
    .sorted_by(each => each.piece)
    .map(each => (arrangement.line_for(puzzle, each), scene.letter(each.piece)))
  width = rows.map(row => row.0.char_count()).max() else 0
  rows.map(((line, letter)) => "{line.pad_end(width)}  # {letter}").join("\n")
}
