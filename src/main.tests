// These tests run the real main on a simulated machine.
import server/scenarios { read_file, run_command, start_command, write_file }
import ./samples { copies, rectangle, tangram }
import ./end_to_end/harness { prints, refuses, survey, with_tool }

test "a stopped search claims no more than it found" with scenarios {
  with_tool(() => {
    expect run_command("verify one --max-steps 1") == prints(3, """
      square: undecided. The search was stopped after 1 step.
      Built 0 of 1 picture.
      """)
    expect run_command("count one square --max-steps 2")
      == prints(3, "square: at least 1 solution. The search was stopped after 2 steps.")
    expect run_command("count shapes mirrored --max-steps 1")
      == prints(3, "mirrored: undecided. The search was stopped after 1 step.")
  })
}

test "every command obeys --flips, or else the booklet" with scenarios {
  with_tool(() => {
    (line, option, allows_flips) = each(
      ("", "", false),
      ("", " --flips yes", true),
      ("flips no", " --flips yes", true),
      ("flips yes", "", true),
      ("flips yes", " --flips no", false),
    )

    write_file("book", "{line}\npiece slant 0,0 1,0 2,1 1,1\npicture mirrored 1,0 2,0 1,1 0,1")
    write_file("mine", "slant flip at 0,0")
    for command in [
      "verify book",
      "survey book",
      "solve book mirrored",
      "count book mirrored",
      "hint book mirrored",
      "hint book mirrored --from mine",
      "check book mirrored mine",
    ] {
      expect run_command("{command}{option}").exit_code == if allows_flips { 0 } else { 1 }
    }
  })
}

test "bad input is refused" with scenarios {
  with_tool(() => {
    expect run_command("verify missing") == refuses("missing: no such file or folder")
    expect run_command("verify broken")
      == refuses("broken:2: the edge from 2,0 to 0,1 is neither straight nor diagonal")
    write_file("empty", "")
    expect run_command("verify empty") == refuses("empty: the booklet has no pieces")
    write_file("binary", [0xff])
    expect run_command("check one square binary") == refuses("binary: it isn't UTF-8 text")
    expect run_command("count one cat") == refuses("one has no picture called cat. It has square")
    expect run_command("verify one --max-steps -1").exit_code == 2
    expect run_command("--help").stdout.contains("usage")
  })
}

test "a picture that's commented out doesn't hand its hole and part to the one above"
    with scenarios {
  with_tool(() => {
    write_file(
      "book",
      """
        flips yes
        {tangram}
        picture hourglass 0,0 6,0 4,2 6,4 0,4 2,2
        # picture fish 0,2 2,0 4,0 6,2 4,4 2,4
          hole 2,2 4,0 4,4
          part 6,2 8,0 8,4
        """,
    )
    expect run_command("verify book")
      == refuses("book:9: this line can't continue a shape, as the comment on line 8 has ended it")
  })
}

test "other comments end no shape, and an old drawing is replaced" with scenarios {
  with_tool(() => {
    write_file("old.svg", `<svg xmlns="http://www.w3.org/2000/svg" width="1" height="1"></svg>`)
    book = """
      flips yes
      {tangram}
      picture hourglass 0,0 6,0 4,2
      # its lower half
        6,4 0,4 2,2
      #picture window 3,0 6,3 3,6 0,3
      #  hole 3,2 4,3 3,4 2,3
      picture fish 0,2 2,0 4,0 6,2 4,4 2,4  # picture 2

      # pictures may have holes
        hole 2,2 4,0 4,4
      # part 0,0 1,0 0,1
        part 6,2 8,0 8,4
      """
    expect survey(book, "--svg old.svg") == prints(0, """
      hourglass: 6 distinct solutions (24 in all)
      fish: 3 distinct solutions (6 in all)
      Built 2 of 2 pictures. Unique: 0. Repeats: 0.
      """)
    expect read_file("old.svg")?.contains(">fish</text>") == true
  })
}

test "a reader that goes away ends the tool with 141" with scenarios {
  with_tool(() => {
    process = start_command("verify one")
    process.close_output()
    expect process.wait_for_exit(1m) == 141
  })
}

test "a name has to be given in full" with scenarios {
  with_tool(() => {
    expect run_command("count one squ") == refuses("one has no picture called squ. It has square")
    write_file("mine", "half at 0,0")
    expect run_command("check one square mine")
      == refuses("mine:1: the booklet has no piece called \"half\"")
  })
}

test "no picture, fault or move is left out of a long list" with scenarios {
  with_tool(() => {
    pictures = List.filled_by(9, at => "picture p{at} {rectangle(9, 1)}\n")
    write_file("book", copies(9, "dot", rectangle(1, 1)) + pictures.join(""))
    verdicts = List.filled_by(9, at => "p{at}: can be built\n").join("")
    expect run_command("verify book") == prints(0, "{verdicts}Built 9 of 9 pictures.")

    moves = List.filled_by(9, at => "dot{at} at {at},0\n")
    expect run_command("hint book p8 --level 3 --from -", input: moves[..8].join("")).stdout
      .ends_with("Hint 3: dot8 at 8,0\n")

    // Each piece is below its place, and they leave one long gap.
    report = run_command("check book p8 -", input: moves.join("").replace(",0", ",1")).stdout
    expect report.count("\nOutside the silhouette, under dot") == 9 and report.count("\nGap: ") == 1
    expect report.ends_with("p8: not solved, with 10 faults\n")
  })
}
