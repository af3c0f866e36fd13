// Which files --svg may replace.
import server/scenarios { read_file, run_command, write_file }
import /src/grid { Point }
import ./harness { one, refuses, shapes, with_tool }

test "a drawing never replaces an input" with scenarios {
  with_tool(() => {
    write_file("mine", "half1 at 0,0")
    for command in [
      "show one",
      "verify one",
      "survey one",
      "solve one square",
      "count one square",
      "hint one square",
      "check one square mine",
    ] {
      expect run_command("{command} --svg ./one") == refuses("--svg would overwrite one")
    }

    expect run_command("{each("check one square", "hint one square --from")} mine --svg mine")
      == refuses("--svg would overwrite mine")
    expect read_file("one") == one and read_file("mine") == "half1 at 0,0"
    expect run_command("verify one --svg missing/out.svg").exit_code == 2
  })
}

test "a drawing doesn't replace the arrangement that's on standard input" with scenarios {
  with_tool(() => {
    write_file("mine", "half1 at 0,0")
    expect run_command("check one square - --svg mine", input: "half1 at 0,0")
      == refuses("--svg would overwrite mine")
    expect read_file("mine") == "half1 at 0,0"
  })
}

test "a drawing doesn't replace another booklet" with scenarios {
  with_tool(() => {
    expect run_command("verify one --svg shapes") == refuses("--svg would overwrite shapes")
    expect read_file("shapes") == shapes
  })
}

test "no command changes an arrangement, however it gets it" (at: Point, has_comment: Bool)
    with scenarios {
  with_tool(() => {
    comment = if has_comment { "# Mine\r\n" } else { "" }
    mine = "{comment}half1 at {at.x % 1000},{at.y % 1000}\n"
    write_file("mine", mine)
    write_file("drawing", "<svg".pad_end(mine.size))
    for command in ["check one square", "hint one square --from"] {
      for source in ["mine", "./mine", "-"] {
        expect run_command("{command} {source} --svg ./mine", input: mine).exit_code == 2
        expect read_file("mine") == mine
      }
    }

    // A drawing is still replaced, even one of the same size.
    expect run_command("check one square - --svg drawing", input: mine).exit_code == 1
    expect read_file("drawing")?.starts_with("<svg") == true
  })
}

type Start = nothing | part_of_tag | tag | late_tag | booklet | arrangement

test "a drawing replaces a file just if it's empty or a drawing" (start: Start, rest: List<u8>)
    with scenarios {
  with_tool(() => {
    before = concat([
      match start {
        :nothing => ""
        :part_of_tag => "<sv"
        :tag => "<svg"
        :late_tag => "# <svg"
        :booklet => one
        :arrangement => "half1 at 0,0\n"
      },
      rest,
    ])

    for command in [
      "show one",
      "verify one",
      "survey one",
      "solve one square",
      "count one square",
      "hint one square",
      "check one square -",
    ] {
      write_file("old", before)
      answered = run_command("{command} --svg old", input: "")
      if before.is_empty() or before.starts_with("<svg") {
        expect answered.exit_code < 2 and read_file("old")?.ends_with("</svg>\n") == true
      } else {
        expect answered == refuses("--svg would overwrite old")
        expect scenarios.read_file_bytes("old") == before
      }
    }
  })
}
