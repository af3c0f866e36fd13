// What several commands have in common: --flips, --max-steps and their output.
import server/scenarios { run_command, start_command, write_file }
import /src/samples { copies, mirrored_slant, rectangle, slant }
import ./harness { prints, with_tool }

test "every command obeys --flips, or else the booklet" with scenarios {
  with_tool(() => {
    (line, option, allows_flips) = each(
      ("", "", false),
      ("", " --flips yes", true),
      ("flips no", " --flips yes", true),
      ("flips yes", "", true),
      ("flips yes", " --flips no", false),
    )

    write_file("book", "{line}\npiece slant {slant}\npicture mirrored {mirrored_slant}")
    write_file("mine", "slant flip at 0,0")
    for command in [
      "verify book",
      "survey book",
      "solve book mirrored",
      "count book mirrored",
      "hint book mirrored",
      "hint book mirrored --from mine",
      "check book mirrored mine",
    ] {
      expect run_command("{command}{option}").exit_code == if allows_flips { 0 } else { 1 }
    }
  })
}

test "a stopped search claims no more than it found" with scenarios {
  with_tool(() => {
    expect run_command("verify one --max-steps 1") == prints(3, """
      square: undecided. The search was stopped after 1 step.
      Built 0 of 1 picture.
      """)
    expect run_command("count one square --max-steps 2")
      == prints(3, "square: at least 1 solution. The search was stopped after 2 steps.")
    expect run_command("count shapes mirrored --max-steps 1")
      == prints(3, "mirrored: undecided. The search was stopped after 1 step.")
  })
}

test "no picture, fault or move is left out of a long list" with scenarios {
  with_tool(() => {
    pictures = List.filled_by(9, at => "picture p{at} {rectangle(9, 1)}\n")
    write_file("book", copies(9, "dot", rectangle(1, 1)) + pictures.join(""))
    verdicts = List.filled_by(9, at => "p{at}: can be built\n").join("")
    expect run_command("verify book") == prints(0, "{verdicts}Built 9 of 9 pictures.")

    moves = List.filled_by(9, at => "dot{at} at {at},0\n")
    expect run_command("hint book p8 --level 3 --from -", input: moves[..8].join("")).stdout
      .ends_with("Hint 3: dot8 at 8,0\n")

    // Each piece is below its place, and they leave one long gap.
    report = run_command("check book p8 -", input: moves.join("").replace(",0", ",1")).stdout
    expect report.count("\nOutside the silhouette, under dot") == 9 and report.count("\nGap: ") == 1
    expect report.ends_with("p8: not solved, with 10 faults\n")
  })
}

test "a reader that goes away ends the tool with 141" with scenarios {
  with_tool(() => {
    process = start_command("verify one")
    process.close_output()
    expect process.wait_for_exit(1m) == 141
  })
}
