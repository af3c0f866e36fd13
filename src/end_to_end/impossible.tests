// Pictures and dead ends that would take very long, if the search didn't give up on them early.
import server/scenarios { run_command, write_file }
import /src/samples { bent_fours, hole, pentominoes, rectangle, ring }
import ./harness { prints, survey, with_tool }

const pentominoes_and_ring = "flips yes\n{pentominoes}\npiece ring {ring}"

test "a slanted hole that no piece could line is soon found impossible" with scenarios {
  with_tool(() => {
    book = """
      flips yes
      {pentominoes}
      {bent_fours}
      piece i {rectangle(4, 1)}
      piece o {rectangle(2, 2)}
      picture notch {rectangle(9, 9)}
        hole 3,4 5,4 4,5
      picture diamond {rectangle(11, 8)}
        hole 5,2 7,4 5,6 3,4
      """
    expect survey(book, "--max-steps 5000") == prints(1, """
      notch: impossible on the grid with quarter turns and flips
      diamond: impossible on the grid with quarter turns and flips
      Built 0 of 2 pictures. Unique: 0. Repeats: 0.
      """)
  })
}

test "a ring that no piece fits into is soon found impossible" with scenarios {
  with_tool(() => {
    book = "{pentominoes_and_ring}\n{bent_fours}\npicture q {rectangle(10, 8)}"
    expect survey(book, "--max-steps 5000") == prints(1, """
      q: impossible on the grid with quarter turns and flips
      Built 0 of 1 picture. Unique: 0. Repeats: 0.
      """)
  })
}

test "a ring whose hole can't be filled is found out at the search's first check" with scenarios {
  with_tool(() => {
    pieces = "{pentominoes}\n{bent_fours}\npiece ring {rectangle(4, 4)}{hole(1, 1, 2, 2)}"
    pictures = "picture tray {rectangle(12, 7)}\npicture small 0,0 3,0 0,3"
    write_file("book", "flips yes\n{pieces}\n{pictures}")
    expect run_command("verify book") == prints(1, """
      tray: impossible on the grid with quarter turns and flips. The search finished after 1,001 steps.
      small: impossible on the grid with quarter turns and flips. The pieces have area 84, and the silhouette 4.5.
      Built 0 of 2 pictures.
      """)
  })
}

test "using up the only piece that fits a ring is soon found to be a dead end" with scenarios {
  set_time_limit(120s)
  with_tool(() => {
    write_file(
      "book",
      """
        {pentominoes_and_ring}
        piece dot {rectangle(1, 1)}
        piece o {rectangle(2, 2)}
        piece i {rectangle(4, 1)}
        piece v 0,0 2,0 2,1 1,1 1,2 0,2
        picture q {rectangle(10, 8)}
        """,
    )
    expect run_command("hint book q --from - --max-steps 20000", input: "dot at 0,0\n")
      == prints(1, """
        This is a dead end: it can't be finished on the grid with quarter turns and flips.
        Take back dot, and it can be finished.
        """)
  })
}
