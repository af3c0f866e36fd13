// What each command does, once its files have been read.
import ./booklet { Booklet }
import ./puzzle { Puzzle }
import ./search { Limits, Verdict }
import ./scene
import ./text_drawing
import ./wording

pub table Answer | exit_code: u8 {
  yes            | 0
  no             | 1
  undecided      | 3
}

table answer_for(verdict: Verdict) -> Answer {
  :buildable  => :yes
  :impossible => :no
  :undecided  => :undecided
}

// The next search may take long, so nothing is left waiting in a buffer.
fn say(text: Str) {
  Console.print(text)
  _ = Stdout.flush()
}

pub fn show(book: Booklet) -> Answer {
  for index, piece in book.pieces {
    say("Piece {piece.name}, area {piece.shape.region.area()}")
    say("{text_drawing.draw(scene.of_piece(index, piece))}\n")
  }

  for picture in book.pictures {
    say("Picture {picture.name}, area {picture.shape.region.area()}")
    say("{text_drawing.draw(scene.of_picture(picture))}\n")
  }

  :yes
}

pub fn verify(book: Booklet, max_steps: Int?) -> Answer {
  var verdicts = List<Verdict>()
  for picture in book.pictures {
    puzzle = book.puzzle(picture)
    (_, outcome) = search.first(puzzle, [], max_steps)
    say(wording.verdict(puzzle, outcome))
    verdicts.push(outcome.verdict())
  }

  built = verdicts.count(verdict => verdict == :buildable)
  say("Built {built} of {verdicts.size.with_noun("picture", "pictures")}.")
  if verdicts.has(:impossible) { :no } else if verdicts.has(:undecided) { :undecided } else { :yes }
}

pub fn count(puzzle: Puzzle, max_steps: Int?) -> Answer {
  outcome = search.run(puzzle, [], Limits { steps: max_steps }, _ => {})
  say(wording.count(puzzle, outcome))
  if outcome.ending == :out_of_steps { :undecided } else { answer_for(outcome.verdict()) }
}
