// How booklets and arrangements are read, and which input is refused.
import server/scenarios { run_command, write_file }
import /src/samples { tangram }
import ./harness { prints, refuses, survey, with_tool }

test "bad input is refused" with scenarios {
  with_tool(() => {
    expect run_command("verify missing") == refuses("missing: no such file or folder")
    expect run_command("verify broken")
      == refuses("broken:2: the edge from 2,0 to 0,1 is neither straight nor diagonal")
    write_file("empty", "")
    expect run_command("verify empty") == refuses("empty: the booklet has no pieces")
    write_file("binary", [0xff])
    expect run_command("check one square binary") == refuses("binary: it isn't UTF-8 text")
    expect run_command("count one cat") == refuses("one has no picture called cat. It has square")
    expect run_command("verify one --max-steps -1").exit_code == 2
    expect run_command("--help").stdout.contains("usage")
  })
}

test "a name has to be given in full" with scenarios {
  with_tool(() => {
    expect run_command("count one squ") == refuses("one has no picture called squ. It has square")
    write_file("mine", "half at 0,0")
    expect run_command("check one square mine")
      == refuses("mine:1: the booklet has no piece called \"half\"")
  })
}

test "a picture that's commented out doesn't hand its hole and part to the one above"
    with scenarios {
  with_tool(() => {
    write_file(
      "book",
      """
        flips yes
        {tangram}
        picture hourglass 0,0 6,0 4,2 6,4 0,4 2,2
        # picture fish 0,2 2,0 4,0 6,2 4,4 2,4
          hole 2,2 4,0 4,4
          part 6,2 8,0 8,4
        """,
    )
    expect run_command("verify book")
      == refuses("book:9: this line can't continue a shape, as the comment on line 8 has ended it")
  })
}

test "a comment that isn't a piece or a picture ends no shape" with scenarios {
  with_tool(() => {
    book = """
      flips yes
      {tangram}
      picture hourglass 0,0 6,0 4,2
      # its lower half
        6,4 0,4 2,2
      #picture window 3,0 6,3 3,6 0,3
      #  hole 3,2 4,3 3,4 2,3
      picture fish 0,2 2,0 4,0 6,2 4,4 2,4  # picture 2

      # pictures may have holes
        hole 2,2 4,0 4,4
      # part 0,0 1,0 0,1
        part 6,2 8,0 8,4
      """
    expect survey(book) == prints(0, """
      hourglass: 6 distinct solutions (24 in all)
      fish: 3 distinct solutions (6 in all)
      Built 2 of 2 pictures. Unique: 0. Repeats: 0.
      """)
  })
}
