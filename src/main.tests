// These tests run the real main on a simulated machine.
import server/scenarios { read_file, run_command, start_command, write_file }
import ./samples { copies, rectangle, tangram }
import ./end_to_end/harness { prints, refuses, survey, with_tool }

test "verify answers for each picture" with scenarios {
  with_tool(() => {
    expect run_command("verify one") == prints(0, "square: can be built\nBuilt 1 of 1 picture.")
    expect run_command("verify shapes") == prints(1, """
      bar: can be built
      ramp: can be built
      mirrored: impossible on the grid with quarter turns and no flips. The search finished after 2 steps.
      big: impossible on the grid with quarter turns and no flips. The pieces have area 2, and the silhouette 4.
      Built 2 of 4 pictures.
      """)
  })
}

test "count says which placements it covers" with scenarios {
  with_tool(() => {
    expect run_command("count shapes bar")
      == prints(0, "bar: 1 solution on the grid with quarter turns and no flips")
    expect run_command("count shapes bar --flips yes")
      == prints(0, "bar: 2 solutions on the grid with quarter turns and flips")
    expect run_command("count shapes mirrored").exit_code == 1
    expect run_command("count shapes mirrored --flips yes").exit_code == 0
  })
}

test "a stopped search claims no more than it found" with scenarios {
  with_tool(() => {
    expect run_command("verify one --max-steps 1") == prints(3, """
      square: undecided. The search was stopped after 1 step.
      Built 0 of 1 picture.
      """)
    expect run_command("count one square --max-steps 2")
      == prints(3, "square: at least 1 solution. The search was stopped after 2 steps.")
    expect run_command("count shapes mirrored --max-steps 1")
      == prints(3, "mirrored: undecided. The search was stopped after 1 step.")
  })
}

// It has four solutions, as each square can be cut along either diagonal.
fn write_four_halves() {
  write_file("book", "{copies(4, "half", "0,0 1,0 0,1")}picture bar {rectangle(2, 1)}")
}

test "solve and count exit with 3 when they're stopped, however many they found" with scenarios {
  with_tool(() => {
    write_four_halves()
    stopped = run_command("{each("count", "solve --all", "solve -n 4")} book bar --max-steps 10")
    expect stopped.exit_code == 3
    expect stopped.stdout.ends_with(
      "bar: at least 3 solutions. The search was stopped after 10 steps.\n"
    )
  })
}

test "solve stops at the number of solutions that was asked for" with scenarios {
  with_tool(() => {
    write_four_halves()
    wanted = each(2, 3)
    solved = run_command("solve book bar -n {wanted}")
    expect solved.exit_code == 0 and solved.stdout.count("Solution ") == wanted
    expect solved.stdout.ends_with("bar: at least {wanted} solutions\n")
  })
}

test "every command obeys --flips, or else the booklet" with scenarios {
  with_tool(() => {
    (line, option, allows_flips) = each(
      ("", "", false),
      ("", " --flips yes", true),
      ("flips no", " --flips yes", true),
      ("flips yes", "", true),
      ("flips yes", " --flips no", false),
    )

    write_file("book", "{line}\npiece slant 0,0 1,0 2,1 1,1\npicture mirrored 1,0 2,0 1,1 0,1")
    write_file("mine", "slant flip at 0,0")
    for command in [
      "verify book",
      "survey book",
      "solve book mirrored",
      "count book mirrored",
      "hint book mirrored",
      "hint book mirrored --from mine",
      "check book mirrored mine",
    ] {
      expect run_command("{command}{option}").exit_code == if allows_flips { 0 } else { 1 }
    }
  })
}

// What a search of ten steps finds out about each of these, with the tangram's pieces.
table Picture | corners: Str      | verdict: Str {
  mountain    | "4,0 8,4 0,4"     | "can be built"
  square      | "0,0 4,0 4,4 0,4" | "undecided"
  speck       | "0,0 1,0 0,1"     | "impossible"
}

test "an impossible picture outweighs an undecided one, in either order" with scenarios {
  with_tool(() => {
    (first, second) = (each(Picture.all), each(Picture.all))
    pictures = "picture first {first.corners}\npicture second {second.corners}"
    write_file("book", "flips yes\n{tangram}\n{pictures}")
    verified = run_command("verify book --max-steps 10")
    lines = verified.stdout.lines()
    expect lines[0].starts_with("first: {first.verdict}")
    expect lines[1].starts_with("second: {second.verdict}")

    both = [first, second]
    expect lines[2] == "Built {both.count(picture => picture == :mountain)} of 2 pictures."
    expect verified.exit_code
      == if both.has(:speck) { 1 } else if both.has(:square) { 3 } else { 0 }
  })
}

test "bad input is refused" with scenarios {
  with_tool(() => {
    expect run_command("verify missing") == refuses("missing: no such file or folder")
    expect run_command("verify broken")
      == refuses("broken:2: the edge from 2,0 to 0,1 is neither straight nor diagonal")
    write_file("empty", "")
    expect run_command("verify empty") == refuses("empty: the booklet has no pieces")
    write_file("binary", [0xff])
    expect run_command("check one square binary") == refuses("binary: it isn't UTF-8 text")
    expect run_command("count one cat") == refuses("one has no picture called cat. It has square")
    expect run_command("verify one --max-steps -1").exit_code == 2
    expect run_command("--help").stdout.contains("usage")
  })
}

test "a picture that's commented out doesn't hand its hole and part to the one above"
    with scenarios {
  with_tool(() => {
    write_file(
      "book",
      """
        flips yes
        {tangram}
        picture hourglass 0,0 6,0 4,2 6,4 0,4 2,2
        # picture fish 0,2 2,0 4,0 6,2 4,4 2,4
          hole 2,2 4,0 4,4
          part 6,2 8,0 8,4
        """,
    )
    expect run_command("verify book")
      == refuses("book:9: this line can't continue a shape, as the comment on line 8 has ended it")
  })
}

test "other comments end no shape, and an old drawing is replaced" with scenarios {
  with_tool(() => {
    write_file("old.svg", `<svg xmlns="http://www.w3.org/2000/svg" width="1" height="1"></svg>`)
    book = """
      flips yes
      {tangram}
      picture hourglass 0,0 6,0 4,2
      # its lower half
        6,4 0,4 2,2
      #picture window 3,0 6,3 3,6 0,3
      #  hole 3,2 4,3 3,4 2,3
      picture fish 0,2 2,0 4,0 6,2 4,4 2,4  # picture 2

      # pictures may have holes
        hole 2,2 4,0 4,4
      # part 0,0 1,0 0,1
        part 6,2 8,0 8,4
      """
    expect survey(book, "--svg old.svg") == prints(0, """
      hourglass: 6 distinct solutions (24 in all)
      fish: 3 distinct solutions (6 in all)
      Built 2 of 2 pictures. Unique: 0. Repeats: 0.
      """)
    expect read_file("old.svg")?.contains(">fish</text>") == true
  })
}

test "a reader that goes away ends the tool with 141" with scenarios {
  with_tool(() => {
    process = start_command("verify one")
    process.close_output()
    expect process.wait_for_exit(1m) == 141
  })
}

test "show draws each piece and each silhouette" with scenarios {
  with_tool(() => {
    shown = run_command("show one")
    expect shown.exit_code == 0
    expect shown.stdout.contains("Piece half2, area 0.5\n  0   1\n0 +---+\n  |B/\n1 +\n")
    expect shown.stdout.contains("Picture square, area 1\n  0   1\n0 +---+\n  |. .|\n1 +---+\n")
    expect run_command("show shapes").stdout.contains("Picture big, area 4\n")
  })
}

test "a name has to be given in full" with scenarios {
  with_tool(() => {
    expect run_command("count one squ") == refuses("one has no picture called squ. It has square")
    write_file("mine", "half at 0,0")
    expect run_command("check one square mine")
      == refuses("mine:1: the booklet has no piece called \"half\"")
  })
}

test "no picture, fault or move is left out of a long list" with scenarios {
  with_tool(() => {
    pictures = List.filled_by(9, at => "picture p{at} {rectangle(9, 1)}\n")
    write_file("book", copies(9, "dot", rectangle(1, 1)) + pictures.join(""))
    verdicts = List.filled_by(9, at => "p{at}: can be built\n").join("")
    expect run_command("verify book") == prints(0, "{verdicts}Built 9 of 9 pictures.")

    moves = List.filled_by(9, at => "dot{at} at {at},0\n")
    expect run_command("hint book p8 --level 3 --from -", input: moves[..8].join("")).stdout
      .ends_with("Hint 3: dot8 at 8,0\n")

    // Each piece is below its place, and they leave one long gap.
    report = run_command("check book p8 -", input: moves.join("").replace(",0", ",1")).stdout
    expect report.count("\nOutside the silhouette, under dot") == 9 and report.count("\nGap: ") == 1
    expect report.ends_with("p8: not solved, with 10 faults\n")
  })
}

test "solve draws a solution, and lists its placements" with scenarios {
  with_tool(() => {
    expect run_command("solve one square") == prints(0, """
      Solution 1
        0   1
      0 +---+
        |A/B|
      1 +---+
      half1 at 0,0           # A
      half2 turn 180 at 0,0  # B

      square: at least 1 solution
      """)
    expect run_command("solve shapes mirrored").exit_code == 1
    expect run_command("solve one square --max-steps 1")
      == prints(3, "square: undecided. The search was stopped after 1 step.")
  })
}

test "solve can list every solution" with scenarios {
  with_tool(() => {
    expect run_command("solve one square --plain {each("--all", "-n 2", "-n 3")}") == prints(0, """
      # Solution 1
      half1 at 0,0           # A
      half2 turn 180 at 0,0  # B

      # Solution 2
      half1 turn 90 at 0,0   # A
      half2 turn 270 at 0,0  # B

      # square: 2 solutions on the grid with quarter turns and no flips
      """)
    expect run_command("solve one square --all -n 2").exit_code == 2
    expect run_command("solve one square -n 0").exit_code == 2
  })
}

test "count --distinct takes solutions that are alike as one, however large" with scenarios {
  with_tool(() => {
    square = "picture square -7,3 39999993,3 39999993,40000003 -7,40000003"
    write_file("book", "{copies(8, "d", rectangle(20_000_000, 10_000_000))}{square}")
    expect run_command("count book square --distinct")
      == prints(0, "square: 9 distinct solutions on the grid with quarter turns and no flips")
    expect run_command("count one square --distinct")
      == prints(0, "square: 1 distinct solution on the grid with quarter turns and no flips")
    expect run_command("count shapes mirrored --distinct") == run_command("count shapes mirrored")
  })
}

test "solve --distinct shows the first of each group, and -n counts those" with scenarios {
  with_tool(() => {
    write_file("book", "piece a b c d {rectangle(2, 1)}\npicture tray {rectangle(4, 2)}")
    all = run_command("solve book tray --distinct --all --plain")
    expect all == prints(0, """
      # Solution 1
      a at 0,0  # A
      b at 0,1  # B
      c at 2,0  # C
      d at 2,1  # D

      # Solution 2
      a at 0,0          # A
      b at 0,1          # B
      c turn 90 at 2,0  # C
      d turn 90 at 3,0  # D

      # Solution 3
      a turn 90 at 0,0  # A
      b at 1,0          # B
      c turn 90 at 3,0  # C
      d at 1,1          # D

      # Solution 4
      a turn 90 at 0,0  # A
      b turn 90 at 1,0  # B
      c turn 90 at 2,0  # C
      d turn 90 at 3,0  # D

      # tray: 4 distinct solutions on the grid with quarter turns and no flips
      """)
    expect run_command("solve book tray --distinct -n 4 --plain") == all
    expect run_command("solve book tray --distinct -n 3 --plain")
      == prints(0, "{all.stdout.cut_text("# Solution 4").0}# tray: at least 3 distinct solutions")
    expect run_command("solve book tray --distinct").stdout
      .ends_with("\ntray: at least 1 distinct solution\n")
  })
}

test "a stopped search for distinct solutions counts each group that it has met" with scenarios {
  with_tool(() => {
    write_four_halves()
    (steps, found) = each((4, "1 distinct solution"), (10, "2 distinct solutions"))
    command = each("count", "solve --all")
    stopped = run_command("{command} book bar --distinct --max-steps {steps}")
    expect stopped.exit_code == 3
    expect stopped.stdout.ends_with(
      "bar: at least {found}. The search was stopped after {steps} steps.\n"
    )
  })
}

test "check accepts what solve prints" with scenarios {
  with_tool(() => {
    solved = run_command("solve shapes mirrored --flips yes --plain").stdout
    checked = run_command("check shapes mirrored - --flips yes", input: solved)
    expect checked.exit_code == 0 and checked.stdout.contains("mirrored: solved.")

    strict = run_command("check shapes mirrored -", input: solved)
    expect strict.exit_code == 1
    expect strict.stdout.contains("Flipped, though flips aren't allowed: slant\n")
  })
}

test "check draws and explains the faults" with scenarios {
  with_tool(() => {
    placed = "slant at 1,0\nhalf1 turn 90 at 1,0"
    expect run_command("check shapes bar -", input: placed) == prints(1, """
        0   1   2   3
      0 +---+---+
        |. . .\\#|!\\
      1 +-------+---+
      Key: . is a gap, # is an overlap, and ! is outside the silhouette.
      half1 turn 90 at 1,0  # A
      slant at 1,0          # C

      Not placed: half2
      Gap: area 1.5, with corners 0,0 1,0 2,1 0,1
      Overlap of half1 and slant: area 0.5, with corners 1,0 2,0 2,1
      Outside the silhouette, under slant: area 0.5, with corners 2,0 3,1 2,1
      bar: not solved, with 4 faults
      """)
    expect run_command("check one square -", input: "").exit_code == 1
    expect run_command("check one square broken")
      == refuses("broken:2: the booklet has no piece called \"piece\"")
  })
}

test "the letters repeat after 62 pieces" with scenarios {
  with_tool(() => {
    write_file("book", "{copies(63, "p", rectangle(1, 1))}picture bar {rectangle(63, 1)}")
    lines = run_command("solve book bar --plain").stdout.lines()
    expect lines[1..64].map(line => line.last_bytes(1)).join("")
      == "ABCDEFGHIJKLMNOPQRSTUVWXYZabcdefghijklmnopqrstuvwxyz0123456789A"
  })
}
