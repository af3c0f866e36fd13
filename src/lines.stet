// What booklets and arrangements have in common: lines of words, with comments after #.
import printf
import ./grid { Point }

pub data Word { text: Str, line: Int }

// A mistake in a file. It has no line if it's about the file as a whole.
pub data Mistake { line: Int?, message: Text }

// Returns the words of each line that has any.
pub fn split(text: Str) -> List<List<Word>> {
  var lines = List<List<Word>>()
  for index, line in text.trim_prefix("\u{feff}").lines() {
    words = line.cut('#').0.words().map(word => Word { text: word, line: index + 1 })
    if not words.is_empty() { lines.push(words) }
  }

  lines
}

pub fn Word.mistake(self, message: Str) -> Mistake { Mistake { line: @line, message } }

pub fn Word.quoted(self) -> Text { "\"{printf.replace_control_chars(@text)}\"" }

pub fn Word.looks_like_point(self) -> Bool { @text.has(',') }

pub fn Word.point(self) -> Point {
  Point.parse(@text) catch e {
    fail @mistake(match e {
      :not_a_point => "expected two whole numbers such as 3,-1, but found {@quoted()}"
      :out_of_range =>
        "{@quoted()} has a coordinate beyond {grid.max_coordinate.with_commas()} either way"
    })
  }
}

pub fn Word.name(self) -> Text {
  if not @text.chars.all(char => is_for_names(char)) {
    fail @mistake("a name may only have letters, digits, - and _, but found {@quoted()}")
  }

  @text
}

fn is_for_names(char: Char) -> Bool {
  char is 'a'..='z' | 'A'..='Z' | '0'..='9' | '-' | '_'
    or (Int(char) > 127 and not char.is_unsafe_to_print())
}
