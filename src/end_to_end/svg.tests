// What an SVG shows. svg_files.tests has where it may be written.
import server/scenarios { read_file, run_command, write_file }
import /src/model { Small }
import /src/samples { mirrored_slant, rectangle, slant }
import ./harness { svg_from, with_tool }

// Each has its width in a broad sans-serif font, as a share of the font's size.
table Letter | text: Str | width: F64 {
  narrow     | "i"       | 0.28
  small      | "d"       | 0.64
  broad      | "m"       | 0.98
  capital    | "W"       | 0.99
  chinese    | "板"      | 1.0
  cyrillic   | "Щ"       | 1.1
}

fn width_of(words: Str) -> F64 {
  var total = 0.0
  for char in words.chars {
    total += Letter.all.first_where(letter => letter.text == "{char}")?.width else 0.6
  }

  total
}

fn attribute(element: Str, name: Str) -> F64 {
  rest = element.cut_text(" {name}=\"").1 else panic("there's no {name}")
  rest.cut('"').0.to_float() else panic("{name} isn't a number")
}

// Returns the words that are below all of the drawings, and expects them to fit there.
fn words_at_foot(sheet: Str) -> Text {
  elements = sheet.lines()
  var lowest = 0.0, found = List<Text>()
  for path in elements.filter_map(element => element.strip_prefix("<path d=\"")) {
    for corner in path.cut('"').0.split_in(ascii_set("MLZ")) {
      if corner.cut(' ').1?.to_float() is some(y) { lowest = max(lowest, y) }
    }
  }

  for text in elements.filter(element => element.starts_with("<text")) {
    (x, y, size) = (attribute(text, "x"), attribute(text, "y"), attribute(text, "font-size"))
    if found.is_empty() and y <= lowest { continue }
    words = (text.cut('>').1 else "").cut('<').0
    expect x >= 0.0 and x + size * width_of(words) <= attribute(elements[0], "width")
    expect y - size >= lowest and y + size / 4.0 <= attribute(elements[0], "height")
    lowest = y + size / 4.0
    found.push(words)
  }

  found.join(" ")
}

type Names = List<(Letter, u8)> where it.size <= 6

test "every command can draw its answer as an SVG" with scenarios {
  with_tool(() => {
    expect svg_from("show one").contains(">half2</text>")
    expect svg_from("verify shapes").contains(">mirrored: impossible</text>")
    expect svg_from("survey one").contains(">square</text>")
    expect svg_from("count one square").contains(">square: buildable</text>")
    expect svg_from("solve one square --all").contains(">square, solution 2</text>")
    expect svg_from("solve one square --max-steps 0").contains(">square: undecided</text>")
    expect svg_from("hint shapes big").contains(">big: impossible</text>")
    expect svg_from("hint shapes bar --from -", "half1 at 0,0").contains(">A</text>")
    expect svg_from("hint one square --from -", "half1 at 0,0\nhalf2 turn 180 at 0,0")
      .contains(">B</text>")

    // A hint's drawing gives away no more than its words.
    early = svg_from("hint one square --level 2")
    expect early.contains("<circle") and not early.contains(">A</text>")

    expect svg_from("check one square -", "half1 at 0,0\nhalf2 turn 90 at 0,0")
      .contains(`d="M20.00 44.00L300.00 44.00L160.00 184.00Z" fill="#e02424"`)
  })
}

test "an SVG has each hole, fault and corner in its place" with scenarios {
  with_tool(() => {
    ring = "{rectangle(4, 3)}\nhole 1,1 2,1 2,2 1,2"
    write_file("book", "piece dot {rectangle(1, 1)}\npicture ring {ring}")
    checked = svg_from("check book ring -", "dot at 1,1")

    // A square is 70 pixels wide, and 0,0 is at 20,44.
    outline = "M20.00 44.00L300.00 44.00L300.00 254.00L20.00 254.00Z"
    hole = "M90.00 114.00L90.00 184.00L160.00 184.00L160.00 114.00Z"
    dot = "M90.00 114.00L160.00 114.00L160.00 184.00L90.00 184.00Z"
    expect checked.contains("d=\"{outline}{hole}\" fill=\"#2b2d33\"")
    expect checked.contains("d=\"{dot}\" fill=\"#b05fd6\"")

    // The hint is about 2,0, and a square is 140 pixels wide.
    expect svg_from("hint shapes bar").contains(`<circle cx="300.00" cy="44.00"`)
  })
}

test "the answer sheet has every piece of each picture that can be built" with scenarios {
  with_tool(() => {
    expect svg_from("verify shapes").count(">{each("A", "B", "C")}</text>") == 2
  })
}

test "a survey draws the same answer sheet as verify" with scenarios {
  with_tool(() => {
    options = "--flips {each("yes", "no")} --max-steps {each(1, 3, 100)}"
    expect svg_from("survey shapes {options}") == svg_from("verify shapes {options}")
  })
}

test "an answer sheet says under which rules a picture is impossible" with scenarios {
  with_tool(() => {
    write_file("book", "piece a {slant}\npicture west {mirrored_slant}")
    sheet = svg_from("verify book")
    expect sheet.contains(">west: impossible</text>")
    expect sheet.contains(">on the grid with quarter turns and no flips</text>")
    expect not svg_from("verify book {each("--flips yes", "--flips yes --max-steps 0")}")
      .contains("on the grid")
  })
}

test "a drawing that says impossible has the printed answer's rules, with room for them" (
  face_up: Names,
  allows_flips: Bool,
  others: Small,
) with scenarios {
  with_tool(() => {
    var book = "flips {if allows_flips { "yes" } else { "no" }}\npiece a {rectangle(1, 1)}\n"
    for at, (letter, length) in face_up {
      name = "{letter.text.repeat(length)}{at}"
      book.add("piece {name} {rectangle(1, 1)}\nfaceup {name}\n")
    }

    book.add("picture p {rectangle(3, 4)}\n")
    for at in 0..others {
      book.add("picture p{at} {rectangle(1, face_up.size + at % 2 + 1)}\n")
    }

    write_file("book", book)
    for command in ["verify book", "survey book", "solve book p", "count book p", "hint book p"] {
      printed = run_command("{command} --svg sheet").stdout.lines()[0]
      rules = printed.strip_prefix("p: impossible ") else panic("the areas differ")
      sheet = read_file("sheet") else panic("there's no drawing")
      expect words_at_foot(sheet).ends_with(rules.cut('.').0) and sheet.count("on the grid") == 1
    }
  })
}
