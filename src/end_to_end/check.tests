// The check command.
import server/scenarios { run_command }
import ./harness { prints, refuses, with_tool }

test "check accepts what solve prints" with scenarios {
  with_tool(() => {
    solved = run_command("solve shapes mirrored --flips yes --plain").stdout
    checked = run_command("check shapes mirrored - --flips yes", input: solved)
    expect checked.exit_code == 0 and checked.stdout.contains("mirrored: solved.")

    strict = run_command("check shapes mirrored -", input: solved)
    expect strict.exit_code == 1
    expect strict.stdout.contains("Flipped, though flips aren't allowed: slant\n")
  })
}

test "check draws and explains the faults" with scenarios {
  with_tool(() => {
    placed = "slant at 1,0\nhalf1 turn 90 at 1,0"
    expect run_command("check shapes bar -", input: placed) == prints(1, """
        0   1   2   3
      0 +---+---+
        |. . .\\#|!\\
      1 +-------+---+
      Key: . is a gap, # is an overlap, and ! is outside the silhouette.
      half1 turn 90 at 1,0  # A
      slant at 1,0          # C

      Not placed: half2
      Gap: area 1.5, with corners 0,0 1,0 2,1 0,1
      Overlap of half1 and slant: area 0.5, with corners 1,0 2,0 2,1
      Outside the silhouette, under slant: area 0.5, with corners 2,0 3,1 2,1
      bar: not solved, with 4 faults
      """)
    expect run_command("check one square -", input: "").exit_code == 1
    expect run_command("check one square broken")
      == refuses("broken:2: the booklet has no piece called \"piece\"")
  })
}
