// What each command does about face-up pieces.
import server/scenarios { run_command, write_file }
import /src/samples { rectangle, slant, tangram_square }
import ./harness { prints, refuses, survey, with_tool }

const wedge_and_slant = "piece wedge 0,0 2,0 1,1 0,1\npiece slant {slant}"

fn write_strip(face_up: Str) {
  pieces = "{wedge_and_slant}\npiece tip 0,0 1,0 0,1"
  write_file("book", "flips yes\n{pieces}\nfaceup {face_up}\npicture strip {rectangle(3, 1)}")
}

test "only a piece can be face up" with scenarios {
  with_tool(() => {
    write_strip(face_up: "slant strip")
    expect run_command("verify book")
      == refuses("book:5: the booklet has no piece called \"strip\"")
  })
}

test "show says which pieces are face up, whatever the rule on flips" with scenarios {
  with_tool(() => {
    write_strip(face_up: "slant")
    expect run_command(each("show book", "show book --flips no")) == prints(0, """
      Piece wedge, area 1.5
        0   1   2
      0 +-------+
        |A A A/
      1 +---+

      Piece slant, area 1, face up
        0   1   2
      0 +---+
          \\B B\\
      1     +---+

      Piece tip, area 0.5
        0   1
      0 +---+
        |C/
      1 +

      Picture strip, area 3
        0   1   2   3
      0 +-----------+
        |. . . . . .|
      1 +-----------+

      """)
  })
}

test "check and hint refuse a flip of a face-up piece" with scenarios {
  with_tool(() => {
    write_strip(face_up: "slant")
    write_file("mine", "wedge at 0,0\nslant flip at 1,0\ntip turn 180 at 2,0\n")
    explained = """
        0   1   2   3
      0 +-------+---+
        |A A A/B B/C|
      1 +---+---+---+
      Key: . is a gap, # is an overlap, and ! is outside the silhouette.
      wedge at 0,0         # A
      slant flip at 1,0    # B
      tip turn 180 at 2,0  # C

      Flipped, though it has to stay face up: slant
      """
    expect run_command("check book strip mine")
      == prints(1, "{explained}\nstrip: not solved, with 1 fault")
    expect run_command("hint book strip --from mine")
      == prints(1, "{explained}\nPut that right first.")
  })
}

test "a count and a dead end name the face-up pieces" with scenarios {
  with_tool(() => {
    write_file("book", "flips yes\n{tangram_square}\nfaceup slant")
    scope = "on the grid with quarter turns and flips (face up: slant)"
    expect run_command("count book square") == prints(0, "square: 4 solutions {scope}")
    expect run_command("count book square --distinct")
      == prints(0, "square: 1 distinct solution {scope}")

    write_strip(face_up: "slant")
    expect run_command("hint book strip --from -", input: "wedge at 0,0\n") == prints(1, """
      This is a dead end: it can't be finished {scope}.
      Take back wedge, and it can be finished.
      """)
  })
}

test "face-up pieces are named once each, in the booklet's order" with scenarios {
  with_tool(() => {
    book = """
      faceup slant wedge
      {wedge_and_slant}
      piece tip 0,0 1,0 0,1
      picture strip 0,0 3,0 3,1 0,1
      faceup slant
      """
    impossible =
      "strip: impossible on the grid with quarter turns and flips (face up: wedge, slant)"
    expect survey(book, "--flips yes")
      == prints(1, "{impossible}\nBuilt 0 of 1 picture. Unique: 0. Repeats: 0.")

    command = each("verify book", "solve book strip", "count book strip", "hint book strip")
    answered = run_command("{command} --flips yes")
    expect answered.exit_code == 1 and answered.stdout.starts_with("{impossible}. The search")
  })
}

test "a survey flips only the other pieces, but a mirror image is still a repeat" with scenarios {
  with_tool(() => {
    book = """
      flips yes
      {wedge_and_slant}
      faceup slant
      picture chisel 0,0 3,0 2,1 0,1
      picture ramp 0,0 2,0 3,1 0,1
      picture flag 0,0 2,0 2,1 1,2 1,1 0,1
      picture tooth 0,0 2,0 2,1 1,1 1,2 0,1
      """
    expect survey(book) == prints(1, """
      chisel: impossible on the grid with quarter turns and flips (face up: slant)
      ramp: 1 distinct solution (1 in all); needs a flip; repeats chisel
      flag: 1 distinct solution (1 in all)
      tooth: impossible on the grid with quarter turns and flips (face up: slant); repeats flag
      Built 2 of 4 pictures. Unique: 2. Repeats: 2.
      """)
    expect survey(book, "--flips no") == prints(1, """
      chisel: impossible on the grid with quarter turns and no flips
      ramp: impossible on the grid with quarter turns and no flips; a flip would solve it
      flag: 1 distinct solution (1 in all)
      tooth: impossible on the grid with quarter turns and no flips
      Built 1 of 4 pictures. Unique: 1. Repeats: 0.
      """)
  })
}
