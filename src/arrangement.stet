// Reads and writes arrangements, which have a line such as "slant flip turn 90 at 2,0" for each
// piece.
import ./grid { Pose, Turn }
import ./lines { Word }
import ./puzzle { Placement, Puzzle }

pub fn line_for(puzzle: Puzzle, placement: Placement) -> Text {
  var line = copy puzzle.pieces[placement.piece].name
  if placement.pose.is_flipped { line.add(" flip") }
  if placement.pose.turn != :upright { line.add(" turn {placement.pose.turn.degrees}") }
  "{line} at {placement.at}"
}

// The arrangement doesn't have to be complete or right.
pub fn parse(puzzle: Puzzle, text: Str) -> List<Placement> {
  lines.split(text).map(words => parse_line(puzzle, words))
}

fn parse_line(puzzle: Puzzle, words: [Word]) -> Placement {
  name = words[0]
  piece = puzzle.pieces.find_where(each => each.name == name.text)
    else fail name.mistake("the booklet has no piece called {name.quoted()}")

  var pose = Pose {}, rest = words[1..]
  if rest.first()?.text == "flip" {
    pose.is_flipped = true
    rest = rest[1..]
  }

  if rest.size >= 2 and rest[0].text == "turn" {
    pose.turn = parse_turn(rest[1])
    rest = rest[2..]
  }

  if rest.size != 2 or rest[0].text != "at" {
    fail name.mistake("expected PIECE [flip] [turn DEGREES] at X,Y")
  }

  Placement { piece, pose, at: rest[1].point() }
}

fn parse_turn(word: Word) -> Turn {
  Turn.all.first_where(turn => "{turn.degrees}" == word.text)
    else fail word.mistake("a turn has to be 0, 90, 180 or 270, but found {word.quoted()}")
}
