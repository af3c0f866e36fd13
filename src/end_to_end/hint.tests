// The hint command: its levels, and what it says about the pieces that are down.
import server/scenarios { run_command, write_file }
import /src/samples { rectangle, ring, tangram_square }
import ./harness { prints, with_tool }

test "each level of hint gives away a little more" with scenarios {
  with_tool(() => {
    empty = "  0   1\n0 *---+\n  |. .|\n1 +---+\n"
    first = "\nHint 1: Fill the corner at 0,0, which is marked *."
    second = "{first}\nHint 2: Use the piece half1."
    expect run_command("hint one square") == prints(0, empty + first)
    expect run_command("hint one square --level 2") == prints(0, empty + second)
    expect run_command("hint one square --level 3") == prints(
      0,
      "  0   1\n0 *---+\n  |A/.|\n1 +---+\nhalf1 at 0,0  # A\n{second}\nHint 3: half1 at 0,0",
    )
    expect run_command("hint one square --level {each(0, 4)}").exit_code == 2
  })
}

test "every level of hint is about the same move, whichever pieces are down" with scenarios {
  with_tool(() => {
    expect run_command("hint shapes bar --level 3 --from -", input: "slant at 0,0")
      == prints(0, """
          0   1   2
        0 *---+---+
          |A\\C C\\.|
        1 +---+---+
        half1 turn 270 at 0,0  # A
        slant at 0,0           # C

        Hint 1: Fill the corner at 0,0, which is marked *.
        Hint 2: Use the piece half1.
        Hint 3: half1 turn 270 at 0,0
        """)
    expect run_command("hint shapes mirrored --flips yes --level 2").stdout
      .ends_with("Hint 2: Use the piece slant.\n")
  })
}

test "a hint builds on the player's pieces, or says why it can't" with scenarios {
  with_tool(() => {
    next = run_command("hint one square --level 3 --from -", input: "half1 turn 90 at 0,0")
    expect next.exit_code == 0 and next.stdout.ends_with("Hint 3: half2 turn 270 at 0,0\n")
    expect run_command("hint one square --from -", input: "half1 at 0,0\nhalf2 turn 180 at 0,0")
      == prints(0, "square: solved already")
    expect run_command("hint shapes bar --from -", input: "slant at 0,0\nhalf1 at 0,0").exit_code
      == 1
    expect run_command("hint shapes bar --from -", input: "half1 at 0,0") == prints(1, """
      This is a dead end: it can't be finished on the grid with quarter turns and no flips.
      Take back half1, and it can be finished.
      """)

    impossible = run_command("hint shapes big --from -", input: "half1 at 0,0")
    expect impossible.exit_code == 1 and impossible.stdout.starts_with("big: impossible")
    expect run_command("hint one square --max-steps 0").exit_code == 3
  })
}

test "a hint can put a ring around a piece that's down" with scenarios {
  with_tool(() => {
    pieces = "piece ring {ring}\npiece dot {rectangle(1, 1)}\npiece bar {rectangle(3, 1)}"
    write_file("book", "{pieces}\npicture tray {rectangle(4, 3)}")
    write_file("mine", "dot at 2,1\nbar turn 90 at 0,0\n")
    expect run_command("hint book tray --level 3 --from mine") == prints(0, """
        0   1   2   3   4
      0 +---*-----------+
        |C C|A A A A A A|
      1 |   |   +---+   |
        |C C|A A|B B|A A|
      2 |   |   +---+   |
        |C C|A A A A A A|
      3 +---+-----------+
      ring at 1,0         # A
      dot at 2,1          # B
      bar turn 90 at 0,0  # C

      Hint 1: Fill the corner at 1,0, which is marked *.
      Hint 2: Use the piece ring.
      Hint 3: ring at 1,0
      """)
  })
}

test "a hint explains a broken rule, and not what's only unfinished" with scenarios {
  with_tool(() => {
    refused = run_command("hint shapes bar --from -", input: "slant at 0,0\nhalf1 turn 90 at 0,0")
    expect refused.exit_code == 1
    expect refused.stdout.ends_with("""
      # C

      Overlap of half1 and slant: area 0.5, with corners 0,0 1,0 1,1
      Put that right first.

      """)
  })
}

test "a dead end names just the pieces to take back" with scenarios {
  with_tool(() => {
    write_file("book", "flips yes\n{tangram_square}")
    write_file("mine", "small1 turn 180 at 2,3\nlarge1 at 0,1\nsmall2 at 0,0")
    dead_end = "This is a dead end: it can't be finished on the grid with quarter turns and flips."
    expect run_command("hint book square --from mine")
      == prints(1, "{dead_end}\nTake back large1, small2, and it can be finished.")
    expect run_command("hint book square --from mine --max-steps 15")
      == prints(1, "{dead_end}\nThe search for how many to take back was stopped.")

    // Here it's the search for a piece after the wrong one that's stopped.
    write_file("mine", "large1 at 0,1\nsmall1 turn 180 at 2,3")
    expect run_command("hint book square --from mine --max-steps 15")
      == prints(1, "{dead_end}\nThe search for how many to take back was stopped.")
  })
}

test "a dead end leaves the right moves that came after a wrong one" with scenarios {
  with_tool(() => {
    write_file("book", "flips yes\n{tangram_square}\npicture mountain 4,0 8,4 0,4")
    dead_end = "This is a dead end: it can't be finished on the grid with quarter turns and flips."
    write_file(
      "mine",
      """
        small1 at 1,3
        large1 at 0,0
        large2 turn 270 at 0,0
        medium turn 180 at 2,2
        """,
    )
    expect run_command("hint book square --from mine")
      == prints(1, "{dead_end}\nTake back small1, and it can be finished.")

    write_file(
      "mine",
      """
        small1 at 2,2
        slant flip at 3,2
        large1 turn 180 at 0,2
        small2 at 3,3
        large2 turn 180 at 4,2
        """,
    )
    expect run_command("hint book mountain --from mine")
      == prints(1, "{dead_end}\nTake back slant, small2, and it can be finished.")
  })
}
