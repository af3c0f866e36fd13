// The check command.
import server/scenarios { run_command, write_file }
import /src/samples { ring }
import ./harness { prints, refuses, with_tool }

test "check accepts what solve prints" with scenarios {
  with_tool(() => {
    solved = run_command("solve shapes mirrored --flips yes --plain").stdout
    checked = run_command("check shapes mirrored - --flips yes", input: solved)
    expect checked.exit_code == 0 and checked.stdout.contains("mirrored: solved.")

    strict = run_command("check shapes mirrored -", input: solved)
    expect strict.exit_code == 1
    expect strict.stdout.contains("Flipped, though flips aren't allowed: slant\n")
  })
}

test "check draws and explains the faults" with scenarios {
  with_tool(() => {
    placed = "slant at 1,0\nhalf1 turn 90 at 1,0"
    expect run_command("check shapes bar -", input: placed) == prints(1, """
        0   1   2   3
      0 +---+---+
        |. . .\\#|!\\
      1 +-------+---+
      Key: . is a gap, # is an overlap, and ! is outside the silhouette.
      half1 turn 90 at 1,0  # A
      slant at 1,0          # C

      Not placed: half2
      Gap: area 1.5, with corners 0,0 1,0 2,1 0,1
      Overlap of half1 and slant: area 0.5, with corners 1,0 2,0 2,1
      Outside the silhouette, under slant: area 0.5, with corners 2,0 3,1 2,1
      bar: not solved, with 4 faults
      """)
    expect run_command("check one square -", input: "").exit_code == 1
    expect run_command("check one square broken")
      == refuses("broken:2: the booklet has no piece called \"piece\"")
  })
}

test "check sees pieces and faults inside a ring's hole" with scenarios {
  with_tool(() => {
    book = """
      flips yes
      piece left right 0,0 1,0 0,1
      piece ring {ring}
      piece roof 0,1 1,0 2,1
      picture hut 0,1 3,1
        3,4 0,4
        part 0,1 1,0 2,1
      """
    write_file("book", book)
    write_file("right", "ring at 0,1\nleft at 1,2\nright turn 180 at 1,2\nroof at 0,0\n")
    expect run_command("check book hut right") == prints(0, """
        0   1   2   3
      0     +
          /D D\\
      1 +-------+---+
        |C C C C C C|
      2 |   +---+   |
        |C C|A/B|C C|
      3 |   +---+   |
        |C C C C C C|
      4 +-----------+
      left at 1,2            # A
      right turn 180 at 1,2  # B
      ring at 0,1            # C
      roof at 0,0            # D

      hut: solved. Every piece is used once, and the silhouette is covered exactly.
      """)

    write_file("wrong", "ring at 0,1\nleft at 1,2\nright turn 90 at 1,2\nroof at 1,0\n")
    expect run_command("check book hut wrong") == prints(1, """
        0   1   2   3
      0     +   +
          /. .+! !\\
      1 +---+---+---+
        |C C C C C C|
      2 |   +---+   |
        |C C|A+B|C C|
      3 |   +---+   |
        |C C C C C C|
      4 +-----------+
      Key: . is a gap, # is an overlap, and ! is outside the silhouette.
      left at 1,2           # A
      right turn 90 at 1,2  # B
      ring at 0,1           # C
      roof at 1,0           # D

      Gap: area 0.75, with corners 1,0 1.5,0.5 1,1 0,1
      Outside the silhouette, under roof: area 0.75, with corners 2,0 3,1 2,1 1.5,0.5
      Overlap of left and right: area 0.25, with corners 1,2 2,2 1.5,2.5
      Gap: area 0.25, with corners 1.5,2.5 2,3 1,3
      hut: not solved, with 4 faults
      """)
  })
}
