import tasks
import unicode

const sample = """
  # A comment
  flips yes
  piece left right 0,0 1,0 0,1  # Two of the same
  piece ring 0,0 3,0
    3,3 0,3
    hole 1,1 2,1 2,2 1,2
  picture Häuser-2 0,0 3,0 3,3 0,3
    part 5,5 6,5 5,6
  """

test "a booklet has pieces, pictures and a rule for flips" {
  booklet = parse(each(sample, "\u{feff}" + sample.replace("\n", "\r\n")))
  expect booklet.allows_flips
  expect booklet.pieces.map(piece => "{piece.name} {piece.shape.region.area()}")
    == ["left 0.5", "right 0.5", "ring 8"]
  expect booklet.pictures.map(picture => "{picture.name} {picture.shape.region.area()}")
    == ["Häuser-2 9.5"]
}

test "flips aren't allowed unless the booklet says so" {
  expect not parse(sample.replace("flips yes", each("", "flips no"))).allows_flips
}

fn face_up_in(text: Str) -> List<Text> {
  parse(text).pieces.filter(piece => piece.is_face_up).map(piece => piece.name)
}

test "faceup marks just the pieces that it names, wherever and however often" {
  expect face_up_in(sample).is_empty()
  expect face_up_in(each("faceup right\n{sample}", "{sample}\nfaceup right right")) == ["right"]
  expect face_up_in("faceup ring left\n{sample}\nfaceup ring") == ["left", "ring"]
}

test "a picture may have the same name as a piece" {
  expect parse("piece a 0,0 1,0 0,1\npicture a 0,0 1,0 0,1").pictures.size == 1
}

fn mistake_in(text: Str) -> Text {
  _ = parse(text) catch e { return "{e.line else 0}: {e.message}" }
  "none"
}

test "each mistake in a booklet names its line" {
  piece = "piece a 0,0 1,0 0,1\n"
  for (text, expected) in [
    ("", "0: the booklet has no pieces"),
    (piece[..], "0: the booklet has no pictures"),
    ("\npeace a", "2: expected flips, faceup, piece, picture, hole or part, but found \"peace\""),
    ("0,0 1,1", "1: expected flips, faceup, piece, picture, hole or part, but found \"0,0\""),
    ("flips maybe", "1: expected \"flips yes\" or \"flips no\""),
    ("flips no\nflips no", "2: there's already a line for flips"),
    ("flips no\nhole 0,0 1,0 0,1", "2: a hole has to follow a piece or a picture"),
    ("piece a 0,0 1,0 0,1\nfaceup  # a", "2: faceup needs the name of a piece"),
    ("faceup a\nfaceup A\npiece a 0,0 1,0 0,1", "2: the booklet has no piece called \"A\""),
    ("piece a 0,0 1,0 0,1\nfaceup b a c", "2: the booklet has no piece called \"b\" or \"c\""),
    ("piece a 0,0 1,0 0,1\nfaceup a\n1,1", "3: the booklet has no piece called \"1,1\""),
    (
      "piece a 0,0 2,0 0,2\nfaceup a\nhole 0,0 1,0 0,1",
      "3: a hole has to follow a piece or a picture",
    ),
    ("# piece a\nhole 0,0 1,0 0,1", "2: a hole has to follow a piece or a picture"),
    (
      "piece a 0,0 1,0\n# piece b\n\n0,1",
      "4: this line can't continue a shape, as the comment on line 2 has ended it",
    ),
    ("piece 0,0 1,0 0,1", "1: a piece needs a name"),
    ("piece a a 0,0 1,0 0,1", "1: there's already a piece called a"),
    ("picture a 0,0 1,0 0,1\npicture a 0,0 2,0 0,2", "2: there's already a picture called a"),
    (
      "piece a 0.0 1,0 1,1 0,1",
      "1: a name may only have letters, digits, - and _, but found \"0.0\"",
    ),
    ("picture big cat 0,0 1,0 0,1", "1: a picture's name has to be one word"),
    ("piece a", "1: an outline needs at least three corners"),
    ("piece a 0,0 1,0\n0,0.5", "2: expected two whole numbers such as 3,-1, but found \"0,0.5\""),
    (
      "piece a 0,0 1,0 0,200000000",
      "1: \"0,200000000\" has a coordinate beyond 100,000,000 either way",
    ),
    ("piece a 0,0 2,0 0,1", "1: the edge from 2,0 to 0,1 is neither straight nor diagonal"),
    ("piece a 0,0 1,0 0,1\nhole 0,0 2,0 0,2", "2: the hole isn't all inside the shape"),
    ("piece a 0,0 1,0 0,1\npart 1,0 2,0 1,1", "1: the piece falls into separate parts"),
  ] {
    expect mistake_in(text) == expected
  }
}

test "a line that a comment has cut off is reported before a mistake above it" {
  cut_off = "picture p 0,0 3,0 3,3 0,3\n# picture q 0,0 4,0 4,4 0,4\n\n  hole 1,1 2,1 2,2 1,2"
  expect mistake_in("{each("piece a 0,0 2,0 0,1", "flips maybe", "peace a")}\n{cut_off}")
    == "5: this line can't continue a shape, as the comment on line 3 has ended it"
}

test "a damaged booklet doesn't crash or hang the reader" (position: u16, new_byte: u8?) {
  var input = copy sample.bytes
  index = Int(position) % input.size
  if new_byte is some(byte) { input[index] = byte } else { input.truncate(index) }
  _ = tasks.isolated(
    limits: tasks.Limits { cpu: :total(1s), memory: 1 << 28 },
    () => mistake_in(input.utf8_lossy()),
  )
}

test "a space that was pasted from a document doesn't join two names into one" {
  expect mistake_in("piece a\u{a0}b 0,0 1,0 0,1\npicture p 0,0 1,0 1,1 0,1")
    == "1: a name may only have letters, digits, - and _, but found \"a\u{a0}b\", which has U+00A0"
}

fn accepts_name(name: Str) -> Bool {
  mistake_in("piece {name} 0,0 1,0 0,1\npicture p 0,0 1,0 0,1") == "none"
}

test "a name can be in any script" {
  expect accepts_name(each("Häuser", "Ha\u{308}user", "кот_2", "七巧板", "हिन्दी", "ذيل-٣"))
}

test "no space, hidden character, punctuation or symbol beyond ASCII is part of a name" {
  for kind in ["Z", "C", "P", "S"] {
    ranges = unicode.category_ranges(kind) else panic("it's a category")
    for code in ranges {  // These are the first and the last of each range.
      char = Char.of(u32(code)) else continue
      if code > 127 and unicode.category(char).label.starts_with(kind) {
        expect not accepts_name("a{char}b")
      }
    }
  }

  // These count as a letter and a mark, but can't be seen.
  expect not accepts_name(each("a\u{3164}b", "a\u{fe0f}b"))
}

test "a comment that ends with CR doesn't hide the next picture" {
  booklet = parse("piece a 0,0 1,0 0,1\npicture p 0,0 1,0 0,1  # Easy\rpicture q 0,0 2,0 0,2\n")
  expect booklet.pictures.map(picture => picture.name) == ["p", "q"]
}

table Comment  | text: Str                 | ends_shape: Bool {
  old_picture  | "# picture x 0,0 1,0 0,1" | true
  old_piece    | "#piece x 0,0 1,0 0,1"    | true
  many_signs   | " \t## #\t# picture x"    | true
  bare         | "# piece"                 | true
  with_its_own | "# picture# x"            | true
  pasted_space | "#\u{a0}picture\u{a0}x"   | true
  longer_word  | "# pictures have holes"   | false
  punctuated   | "# piece: a note"         | false
  capital      | "# Picture x"             | false
  later_word   | "# a piece # picture"     | false
  old_hole     | "#  hole 0,0 1,0 0,1"     | false
  only_signs   | "# #"                     | false
  blank        | " "                       | false
}

type Typed = piece | picture | hole | part | corners | comment(Comment)

// A comment at the end of a line ends nothing, whatever it says.
type Typing = List<(Typed, Comment)> where it.size <= 12

test "a shape has just the lines that were typed for it, or else they're refused" (typing: Typing) {
  var text = "piece a 0,0 1,0 0,1\npicture first 0,0 20,0 20,2 0,2\n", last_corner = "0,2"
  var areas: Map<Text, Int> = Map.of_pairs([("a", 8), ("first", 640)])
  var name = "first", is_ended = false, refused_at: Int? = none
  for at, (typed, note) in typing {
    if typed is :comment(comment) {
      text.add("{comment.text}\n")
      if comment.ends_shape { is_ended = true }
      continue
    }

    if typed is :piece | :picture {
      (name, is_ended, last_corner) = ("s{at}", false, "0,2")
      text.add("{typed} {name} 0,0 20,0 20,2")
      areas[name] = 640
    } else if is_ended and refused_at is none {
      refused_at = at + 3
    }

    if typed is :hole | :part {
      (edge, change) = if typed == :hole { (0, -8) } else { (2, 8) }
      text.add("{typed} {at},{edge} {at + 1},{edge}")
      last_corner = "{at},{edge + 1}"
      areas.get_or_insert(name, 0) += change
    }

    text.add(" {last_corner} {note.text}\n")
  }

  if refused_at is some(line) {
    expect mistake_in(text).starts_with("{line}: this line can't continue a shape")
    return
  }

  book = parse(text)
  shapes = book.pieces.map(each => (each.name, each.shape))
    + book.pictures.map(each => (each.name, each.shape))
  expect Map.of(shapes, each => (each.0, Int(each.1.region.area().square_spots))) == areas
}
