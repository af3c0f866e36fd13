// Reads a booklet, which has one set of pieces and the pictures to build from them.
import ./lines { Mistake, Word }
import ./puzzle { Picture, Piece, Puzzle }
import ./shape { Shape, Sketch }

pub data Booklet { pieces: List<Piece>, allows_flips: Bool, pictures: List<Picture> }

pub fn Booklet.puzzle(self, picture: Picture) -> Puzzle {
  Puzzle { pieces: @pieces, allows_flips: @allows_flips, picture }
}

pub fn parse(text: Str) -> Booklet {
  var pieces = List<Piece>(), pictures = List<Picture>(), allows_flips: Bool? = none
  var piece_names = Set<Text>(), picture_names = Set<Text>(), face_up_lines = List<Entry>()
  for entry in entries(text) {
    keyword = entry.words[0]
    match keyword.text {
      "flips" => {
        if allows_flips is not none { fail keyword.mistake("there's already a line for flips") }
        allows_flips = entry.yes_or_no()
      }
      "faceup" => face_up_lines.push(entry)
      "piece" => {
        (names, shape) = entry.named_shape(edit piece_names)
        if not shape.is_joined() { fail keyword.mistake("the piece falls into separate parts") }
        for name in names { pieces.push(Piece { name, shape }) }
      }
      "picture" => {
        (names, shape) = entry.named_shape(edit picture_names)
        [name] = names else fail keyword.mistake("a picture's name has to be one word")
        pictures.push(Picture { name, shape })
      }
      "hole" | "part" => fail keyword.mistake("a {keyword.text} has to follow a piece or a picture")
      else => fail keyword.mistake(
        "expected flips, faceup, piece, picture, hole or part, but found {keyword.quoted()}"
      )
    }
  }

  // These lines are read last, since they may come before the pieces that they name.
  face_up = Set.of(face_up_lines.flat_map(entry => entry.named_pieces(piece_names)))
  for edit piece in pieces { piece.is_face_up = face_up.has(piece.name) }

  if pieces.is_empty() {
    fail Mistake { line: none, message: "the booklet has no pieces" }
  }

  if pictures.is_empty() {
    fail Mistake { line: none, message: "the booklet has no pictures" }
  }

  Booklet { pieces, allows_flips: allows_flips else false, pictures }
}

fn starts_shape(word: Word) -> Bool { word.text is "piece" | "picture" }
fn changes_shape(word: Word) -> Bool { word.text is "hole" | "part" }

// A statement, and the `hole` and `part` statements that follow it. Each starts with its keyword.
data Entry { words: List<Word>, changes: List<List<Word>> = [] }

fn Entry.is_shape(self) -> Bool { starts_shape(@words[0]) }

// Corners continue any statement, but a `hole` or a `part` only continues a shape.
fn Entry.is_continued_by(self, first: Word) -> Bool {
  first.looks_like_point() or (changes_shape(first) and @is_shape())
}

fn Entry.add_line(edit self, take words: List<Word>) {
  if changes_shape(words[0]) {
    @changes.push(words)
  } else if @changes.is_empty() {
    @words.append(words)
  } else {
    @changes[@changes.size - 1].append(words)
  }
}

// Groups the lines into entries. A `piece` or `picture` line that's commented out still ends the
// shape above, and a line that would continue that shape is refused.
//
// All the lines are grouped before any entry is read, so that refusal comes before other mistakes.
// It may be their cause, as when the comment has cut a list of corners short.
fn entries(text: Str) -> List<Entry> {
  var found = List<Entry>(), ended_by: Int? = none
  for line in take lines.read(text) {
    match take line {
      :comment(first) => {
        is_in_shape = found.last() is some(last) and last.is_shape()
        if is_in_shape and starts_shape(first) { ended_by = first.line }
      }
      :words(words) if found.last() is some(last) and last.is_continued_by(words[0]) => {
        if ended_by is some(number) {
          fail words[0].mistake(
            "this line can't continue a shape, as the comment on line {number} has ended it"
          )
        }

        found[found.size - 1].add_line(words)
      }
      :words(words) => {
        found.push(Entry { words })
        ended_by = none
      }
    }
  }

  found
}

fn Entry.yes_or_no(self) -> Bool {
  match @words[1..].map(word => word.text) {
    ["yes"] => true
    ["no"] => false
    else => fail @words[0].mistake("expected \"flips yes\" or \"flips no\"")
  }
}

fn Entry.named_pieces(self, known: Set<Text>) -> List<Text> {
  names = @words[1..]
  if names.is_empty() { fail @words[0].mistake("faceup needs the name of a piece") }
  unknown = names.filter(name => not known.has(name.text))
  if unknown.first() is some(first) {
    listed = unknown.map(name => name.quoted()).join(" or ")
    fail first.mistake("the booklet has no piece called {listed}")
  }

  names.map(name => name.name())
}

fn Entry.named_shape(self, edit taken: Set<Text>) -> (List<Text>, Shape) {
  keyword = @words[0]
  first_corner = @words.find_where(word => word.looks_like_point()) else @words.size
  names = @words[1..first_corner].map(word => word.name())
  if names.is_empty() { fail keyword.mistake("a {keyword.text} needs a name") }
  for name in names {
    if taken.has(name) {
      fail keyword.mistake("there's already a {keyword.text} called {name}")
    }

    taken.add(name)
  }

  var built = outline(keyword, @words[first_corner..])
  for change in @changes {
    other = outline(change[0], change[1..])
    built = (if change[0].text == "hole" {
      built.with_hole(other)
    } else {
      built.with_part(other)
    }) catch e {
      fail change[0].mistake(e.message())
    }
  }

  (names, built.finish())
}

fn outline(keyword: Word, corners: [Word]) -> Sketch {
  points = corners.map(word => word.point())
  Sketch.new(points) catch e { fail keyword.mistake(e.message()) }
}
