// Which files --svg may replace. test/run.sh has the cases with pipes and devices.
import server/scenarios { read_file, read_file_bytes, run_command, write_file }
import /src/grid { Point }
import ./harness { one, refuses, shapes, svg_from, with_tool }

// Each of these reads the booklet `one`, and any arrangement from `mine` or standard input.
const commands: List<Text> = [
  "show one",
  "verify one",
  "survey one",
  "solve one square",
  "count one square",
  "hint one square",
  "check one square mine",
  "check one square -",
]

const arrangement = "half1 at 0,0"

// What a file can begin with.
table Start     | text: Str {
  nothing       | ""
  part_of_tag   | "<sv"
  tag           | "<svg"
  late_tag      | "# <svg"
  drawing       | `<svg xmlns="http://www.w3.org/2000/svg" width="1" height="1"></svg>`
  same_booklet  | one
  other_booklet | shapes
  moves         | "{arrangement}\n"
}

fn expect_replaced_just_if_empty_or_drawing(before: [u8]) {
  write_file("mine", arrangement)
  for command in commands {
    write_file("old", before)
    answered = run_command("{command} --svg old", input: arrangement)
    if before.is_empty() or before.starts_with("<svg") {
      drawing = svg_from(command, input: arrangement)
      expect answered.exit_code < 2 and answered == run_command(command, input: arrangement)
      expect read_file("old") == drawing and drawing.starts_with("<svg")
      expect drawing.ends_with("</svg>\n")
    } else {
      expect answered == refuses("--svg would overwrite old")
      expect read_file_bytes("old") == before
    }
  }
}

test "a drawing replaces a file just if it's empty or a drawing" with scenarios {
  with_tool(() => expect_replaced_just_if_empty_or_drawing(each(Start.all).text))
}

test "only a file's start decides whether a drawing replaces it" (start: Start, rest: List<u8>)
    with scenarios {
  with_tool(() => expect_replaced_just_if_empty_or_drawing(concat([start.text, rest])))
}

test "a drawing never replaces the booklet that the command reads" with scenarios {
  with_tool(() => {
    write_file("mine", arrangement)
    for command in commands {
      expect run_command("{command} --svg ./one") == refuses("--svg would overwrite one")
    }

    expect read_file("one") == one and read_file("mine") == arrangement
  })
}

test "a drawing never replaces the arrangement, however the command gets it" (
  at: Point,
  has_comment: Bool,
) with scenarios {
  with_tool(() => {
    comment = if has_comment { "# Mine\r\n" } else { "" }
    mine = "{comment}half1 at {at.x % 1000},{at.y % 1000}\n"
    write_file("mine", mine)
    for command in ["check one square", "hint one square --from"] {
      for source in ["mine", "./mine", "-"] {
        for svg in ["mine", "./mine"] {
          expect run_command("{command} {source} --svg {svg}", input: mine)
            == refuses("--svg would overwrite {if source == "-" { svg } else { source }}")
          expect read_file("mine") == mine
        }
      }
    }
  })
}

test "a drawing that can't be written is an error" with scenarios {
  with_tool(() => {
    expect run_command("verify one --svg missing/out.svg").exit_code == 2
  })
}
