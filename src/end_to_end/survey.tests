// The survey command: its counts and limits, its remarks on flips, and repeats.
import server/scenarios
import /src/samples { copies, mirrored_slant, rectangle, slant, tangram, tangram_square }
import ./harness { one, prints, survey, with_tool }

const slant_and_tip = "piece slant {slant}\npiece tip 0,0 1,0 0,1"

test "a survey counts each picture's distinct solutions" with scenarios {
  with_tool(() => {
    book = """
      piece left {slant}
      piece right {mirrored_slant}
      piece big 0,0 2,0 1,1
      piece tip1 tip2 0,0 1,0 0,1
      picture bar 0,0 4,0 4,1 0,1
      picture roof 0,2 2,0 4,2
      picture boat 0,0 5,0 4,1 1,1
      picture twins 0,1 1,0 2,0 3,1
        part 4,1 5,0 6,0 7,1
      """
    expect survey(book) == prints(0, """
      bar: 1 distinct solution (2 in all)
      roof: 4 distinct solutions (5 in all)
      boat: 2 distinct solutions (4 in all)
      twins: 2 distinct solutions (4 in all)
      Built 4 of 4 pictures. Unique: 1. Repeats: 0.
      """)
    expect survey("{copies(20, "d", rectangle(2, 1))}picture lane {rectangle(20, 2)}")
      == prints(0, """
        lane: 5,545 distinct solutions (10,946 in all)
        Built 1 of 1 picture. Unique: 0. Repeats: 0.
        """)
  })
}

test "a survey of the tangram finds its one square, and a picture that's in twice" with scenarios {
  with_tool(() => {
    pictures = """
      picture square 0,0 4,0 4,4 0,4
      picture mountain 4,0 8,4 0,4
      picture rocket 3,0 6,3 4,3 4,7 3,6 2,7 2,3 0,3
      picture hourglass 0,0 6,0 4,2 6,4 0,4 2,2
      picture window 3,0 6,3 3,6 0,3
        hole 3,2 4,3 3,4 2,3
      picture sail 10,-4 14,0 10,0
        part 10,0 14,0 10,4
      """
    expect survey("flips yes\n{tangram}\n{pictures}") == prints(1, """
      square: 1 distinct solution (8 in all)
      mountain: 6 distinct solutions (12 in all)
      rocket: 3 distinct solutions (6 in all)
      hourglass: 6 distinct solutions (24 in all)
      window: impossible on the grid with quarter turns and flips
      sail: 6 distinct solutions (12 in all); repeats mountain
      Built 5 of 6 pictures. Unique: 1. Repeats: 1.
      """)
  })
}

test "a survey stops each count at -n distinct solutions" with scenarios {
  with_tool(() => {
    book = """
      piece a b c d e f g h 0,0 2,0 2,1 0,1
      picture square 0,0 4,0 4,4 0,4
      picture frame 0,0 5,0 5,5 0,5
        hole 1,1 4,1 4,4 1,4
      picture oblong 0,0 6,0 6,4 0,4
        hole 1,1 5,1 5,3 1,3
      picture door 0,0 6,0 6,3 0,3
        hole 1,1 3,1 3,2 1,2
      picture lane 0,0 16,0 16,1 0,1
      """
    expect survey(book, "-n 5") == prints(0, """
      square: at least 5 distinct solutions
      frame: 1 distinct solution (2 in all)
      oblong: 2 distinct solutions (2 in all)
      door: 4 distinct solutions (8 in all)
      lane: 1 distinct solution (1 in all)
      Built 5 of 5 pictures. Unique: 2. Repeats: 0.
      """)
    expect survey(book, "-n 0").exit_code == 2
  })
}

test "a picture isn't unique until its search has finished" with scenarios {
  with_tool(() => {
    expect survey(one, "-n 1") == prints(
      0,
      "square: at least 1 distinct solution\nBuilt 1 of 1 picture. Unique: 0. Repeats: 0.",
    )
    expect survey(one, "--max-steps 1")
      == prints(3, "square: undecided (stopped)\nBuilt 0 of 1 picture. Unique: 0. Repeats: 0.")
    expect survey(one, "--max-steps 3") == prints(3, """
      square: at least 1 distinct solution (stopped)
      Built 1 of 1 picture. Unique: 0. Repeats: 0.
      """)
    expect survey(one, each("-n 2", "--max-steps 4")) == prints(
      0,
      "square: 1 distinct solution (2 in all)\nBuilt 1 of 1 picture. Unique: 1. Repeats: 0.",
    )
  })
}

test "in a survey, an impossible picture outweighs a stopped search" with scenarios {
  with_tool(() => {
    speck = "picture speck 0,0 1,0 0,1"
    surveyed = survey(each("{one}\n{speck}", "{speck}\n{one}"), "--max-steps {each(1, 3)}")
    expect surveyed.exit_code == 1
    expect surveyed.stdout.lines()
      .has("speck: impossible on the grid with quarter turns and no flips")
  })
}

test "a survey says which pictures need a flip" with scenarios {
  with_tool(() => {
    book = "{slant_and_tip}\npicture west 0,0 2,0 1,1 0,1"
    expect survey(book) == prints(1, """
      west: impossible on the grid with quarter turns and no flips; a flip would solve it
      Built 0 of 1 picture. Unique: 0. Repeats: 0.
      """)
    expect survey(book, "--flips yes") == prints(0, """
      west: 1 distinct solution (1 in all); needs a flip
      Built 1 of 1 picture. Unique: 1. Repeats: 0.
      """)
  })
}

test "a stopped search for flips leaves the picture's own answer as it is" with scenarios {
  with_tool(() => {
    // Without flips the slant fits nowhere, which takes no steps to find out.
    book = "piece slant {slant}\npicture mirrored {mirrored_slant}"
    expect survey(book, "--max-steps 0") == prints(1, """
      mirrored: impossible on the grid with quarter turns and no flips; flips undecided
      Built 0 of 1 picture. Unique: 0. Repeats: 0.
      """)
    expect survey(book, "--max-steps 0 --flips yes")
      == prints(3, "mirrored: undecided (stopped)\nBuilt 0 of 1 picture. Unique: 0. Repeats: 0.")
  })
}

test "a survey exits with 3 if just the search without flips was stopped" with scenarios {
  with_tool(() => {
    book = "flips yes\n{tangram_square}"
    expect survey(book, "-n 1 --max-steps 15") == prints(3, """
      square: at least 1 distinct solution; flips undecided
      Built 1 of 1 picture. Unique: 0. Repeats: 0.
      """)

    // The two searches take more than 20 steps between them.
    expect survey(book, "-n 1 --max-steps 20").exit_code == 0
  })
}

test "--flips decides whether a mirror image is a repeat" with scenarios {
  with_tool(() => {
    book = """
      {slant_and_tip}
      picture east 0,0 2,0 2,1 1,1
      picture west 0,0 2,0 1,1 0,1
      picture north 5,5 6,4 6,6 5,6
      picture south 1,0 1,1 0,2 0,0
      picture crumb 0,0 1,0 1,1 0,1
      """
    expect survey(book) == prints(1, """
      east: 1 distinct solution (1 in all)
      west: impossible on the grid with quarter turns and no flips; a flip would solve it
      north: 1 distinct solution (1 in all); repeats east
      south: 1 distinct solution (1 in all); repeats east
      crumb: impossible on the grid with quarter turns and no flips
      Built 3 of 5 pictures. Unique: 3. Repeats: 2.
      """)
    expect survey(book, "--flips yes") == prints(1, """
      east: 1 distinct solution (1 in all)
      west: 1 distinct solution (1 in all); needs a flip; repeats east
      north: 1 distinct solution (1 in all); repeats east
      south: 1 distinct solution (1 in all); repeats east
      crumb: impossible on the grid with quarter turns and flips
      Built 4 of 5 pictures. Unique: 4. Repeats: 3.
      """)
  })
}

test "a picture that's undecided or impossible can be a repeat" with scenarios {
  with_tool(() => {
    pictures = "picture wide {rectangle(3, 2)}\npicture tall {rectangle(2, 3)}"
    expect survey("piece a b c {rectangle(2, 1)}\n{pictures}", "--max-steps 1") == prints(3, """
      wide: undecided (stopped)
      tall: undecided (stopped); repeats wide
      Built 0 of 2 pictures. Unique: 0. Repeats: 1.
      """)
    expect survey("piece a b {rectangle(2, 1)}\n{pictures}") == prints(1, """
      wide: impossible on the grid with quarter turns and no flips
      tall: impossible on the grid with quarter turns and no flips; repeats wide
      Built 0 of 2 pictures. Unique: 0. Repeats: 1.
      """)
  })
}
