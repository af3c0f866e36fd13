// The verify command.
import server/scenarios { run_command, write_file }
import /src/samples { tangram }
import ./harness { prints, with_tool }

// What a search of ten steps finds out about each of these, with the tangram's pieces.
table Picture | corners: Str      | verdict: Str {
  mountain    | "4,0 8,4 0,4"     | "can be built"
  square      | "0,0 4,0 4,4 0,4" | "undecided"
  speck       | "0,0 1,0 0,1"     | "impossible"
}

test "verify answers for each picture" with scenarios {
  with_tool(() => {
    expect run_command("verify one") == prints(0, "square: can be built\nBuilt 1 of 1 picture.")
    expect run_command("verify shapes") == prints(1, """
      bar: can be built
      ramp: can be built
      mirrored: impossible on the grid with quarter turns and no flips. The search finished after 2 steps.
      big: impossible on the grid with quarter turns and no flips. The pieces have area 2, and the silhouette 4.
      Built 2 of 4 pictures.
      """)
  })
}

test "an impossible picture outweighs an undecided one, in either order" with scenarios {
  with_tool(() => {
    (first, second) = (each(Picture.all), each(Picture.all))
    pictures = "picture first {first.corners}\npicture second {second.corners}"
    write_file("book", "flips yes\n{tangram}\n{pictures}")
    verified = run_command("verify book --max-steps 10")
    lines = verified.stdout.lines()
    expect lines[0].starts_with("first: {first.verdict}")
    expect lines[1].starts_with("second: {second.verdict}")

    both = [first, second]
    expect lines[2] == "Built {both.count(picture => picture == :mountain)} of 2 pictures."
    expect verified.exit_code
      == if both.has(:speck) { 1 } else if both.has(:square) { 3 } else { 0 }
  })
}
