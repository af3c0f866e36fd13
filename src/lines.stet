// What booklets and arrangements have in common: lines of words, with comments after #.
import printf
import unicode
import ./grid { Point }

pub data Word { text: Str, line: Int }

// A mistake in a file. It has no line if it's about the file as a whole.
pub data Mistake { line: Int?, message: Text }

// What a line holds. A line that's only a comment is known by its first word, after any # signs and
// spaces.
pub type Content = words(List<Word>) | comment(first: Word)

// Returns the content of each line that has any words.
pub fn read(text: Str) -> List<Content> {
  var lines = List<Content>()
  for index, line in text.lines().flat_map(line => unicode.split_where(line, is_line_break)) {
    words = line.cut('#').0.words().map(word => Word { text: word, line: index + 1 })
    if not words.is_empty() {
      lines.push(:words(words))
    } else if first_in_comment(line) is some(first) {
      lines.push(:comment(Word { text: first, line: index + 1 }))
    }
  }

  lines
}

fn first_in_comment(line: Str) -> Str? {
  unicode
    .split_where(line, char => char == '#' or char.is_space())
    .first_where(word => not word.is_empty())
}

// Returns the words of each line that has any outside a comment.
pub fn split(text: Str) -> List<List<Word>> {
  read(text).filter_map(line => if line is :words(words) { words } else { none })
}

// An editor may show any of these as the end of a line, so a comment has to stop there too.
fn is_line_break(char: Char) -> Bool {
  char is '\r' | '\u{b}' | '\u{c}' | '\u{85}' | '\u{2028}' | '\u{2029}'
}

pub fn Word.mistake(self, message: Str) -> Mistake { Mistake { line: @line, message } }

pub fn Word.quoted(self) -> Text { "\"{printf.replace_control_chars(@text)}\"" }

pub fn Word.looks_like_point(self) -> Bool { @text.has(',') }

pub fn Word.point(self) -> Point {
  Point.parse(@text) catch e {
    fail @mistake(match e {
      :not_a_point => "expected two whole numbers such as 3,-1, but found {@quoted()}"
      :out_of_range =>
        "{@quoted()} has a coordinate beyond {grid.max_coordinate.with_commas()} either way"
    })
  }
}

pub fn Word.name(self) -> Text {
  stray = @text.chars.first_where(char => not is_for_names(char)) else return @text

  // It may look just like a space, or like nothing.
  code = if Int(stray) > 127 { ", which has U+{Int(stray).hex(4).upper_ascii()}" } else { "" }
  fail @mistake("a name may only have letters, digits, - and _, but found {@quoted()}{code}")
}

// Marks, such as accents, count as part of a letter.
fn is_for_names(char: Char) -> Bool {
  is_mark = unicode.category(char) is :nonspacing_mark | :spacing_mark
  (unicode.is_letter(char) or is_mark or unicode.is_digit(char) or char is '-' | '_')
    and not unicode.is_default_ignorable(char)
}
