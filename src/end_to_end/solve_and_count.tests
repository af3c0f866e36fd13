// The solve and count commands, their limits, and --distinct.
import server/scenarios { run_command, write_file }
import /src/samples { copies, rectangle }
import ./harness { prints, with_tool }

// It has four solutions, as each square can be cut along either diagonal.
fn write_four_halves() {
  write_file("book", "{copies(4, "half", "0,0 1,0 0,1")}picture bar {rectangle(2, 1)}")
}

test "solve draws a solution, and lists its placements" with scenarios {
  with_tool(() => {
    expect run_command("solve one square") == prints(0, """
      Solution 1
        0   1
      0 +---+
        |A/B|
      1 +---+
      half1 at 0,0           # A
      half2 turn 180 at 0,0  # B

      square: at least 1 solution
      """)
    expect run_command("solve shapes mirrored").exit_code == 1
    expect run_command("solve one square --max-steps 1")
      == prints(3, "square: undecided. The search was stopped after 1 step.")
  })
}

test "solve scales a wide drawing down, and says so" with scenarios {
  with_tool(() => {
    pieces = "piece long 0,0 32,0 30,2 0,2\npiece tip 2,0 2,2 0,2"
    write_file("book", "{pieces}\npicture plank {rectangle(32, 2)}")
    expect run_command("solve book plank") == prints(0, """
      Solution 1
        0   2   4   6   8   10  12  14  16  18  20  22  24  26  28  30  32
      0 +---------------------------------------------------------------+
        |A A A A A A A A A A A A A A A A A A A A A A A A A A A A A A A/B|
      2 +-----------------------------------------------------------+---+
      (This is at a scale of 1 to 2, so details may be lost.)
      long at 0,0  # A
      tip at 30,0  # B

      plank: at least 1 solution
      """)
  })
}

test "solve can list every solution" with scenarios {
  with_tool(() => {
    expect run_command("solve one square --plain {each("--all", "-n 2", "-n 3")}") == prints(0, """
      # Solution 1
      half1 at 0,0           # A
      half2 turn 180 at 0,0  # B

      # Solution 2
      half1 turn 90 at 0,0   # A
      half2 turn 270 at 0,0  # B

      # square: 2 solutions on the grid with quarter turns and no flips
      """)
    expect run_command("solve one square --all -n 2").exit_code == 2
    expect run_command("solve one square -n 0").exit_code == 2
  })
}

test "solve stops at the number of solutions that was asked for" with scenarios {
  with_tool(() => {
    write_four_halves()
    wanted = each(2, 3)
    solved = run_command("solve book bar -n {wanted}")
    expect solved.exit_code == 0 and solved.stdout.count("Solution ") == wanted
    expect solved.stdout.ends_with("bar: at least {wanted} solutions\n")
  })
}

test "count says which placements it covers" with scenarios {
  with_tool(() => {
    expect run_command("count shapes bar")
      == prints(0, "bar: 1 solution on the grid with quarter turns and no flips")
    expect run_command("count shapes bar --flips yes")
      == prints(0, "bar: 2 solutions on the grid with quarter turns and flips")
    expect run_command("count shapes mirrored").exit_code == 1
    expect run_command("count shapes mirrored --flips yes").exit_code == 0
  })
}

test "solve and count exit with 3 when they're stopped, however many they found" with scenarios {
  with_tool(() => {
    write_four_halves()
    stopped = run_command("{each("count", "solve --all", "solve -n 4")} book bar --max-steps 10")
    expect stopped.exit_code == 3
    expect stopped.stdout.ends_with(
      "bar: at least 3 solutions. The search was stopped after 10 steps.\n"
    )
  })
}

test "count --distinct takes solutions that are alike as one, however large" with scenarios {
  with_tool(() => {
    square = "picture square -7,3 39999993,3 39999993,40000003 -7,40000003"
    write_file("book", "{copies(8, "d", rectangle(20_000_000, 10_000_000))}{square}")
    expect run_command("count book square --distinct")
      == prints(0, "square: 9 distinct solutions on the grid with quarter turns and no flips")
    expect run_command("count one square --distinct")
      == prints(0, "square: 1 distinct solution on the grid with quarter turns and no flips")
    expect run_command("count shapes mirrored --distinct") == run_command("count shapes mirrored")
  })
}

test "solve --distinct shows the first of each group, and -n counts those" with scenarios {
  with_tool(() => {
    write_file("book", "piece a b c d {rectangle(2, 1)}\npicture tray {rectangle(4, 2)}")
    all = run_command("solve book tray --distinct --all --plain")
    expect all == prints(0, """
      # Solution 1
      a at 0,0  # A
      b at 0,1  # B
      c at 2,0  # C
      d at 2,1  # D

      # Solution 2
      a at 0,0          # A
      b at 0,1          # B
      c turn 90 at 2,0  # C
      d turn 90 at 3,0  # D

      # Solution 3
      a turn 90 at 0,0  # A
      b at 1,0          # B
      c turn 90 at 3,0  # C
      d at 1,1          # D

      # Solution 4
      a turn 90 at 0,0  # A
      b turn 90 at 1,0  # B
      c turn 90 at 2,0  # C
      d turn 90 at 3,0  # D

      # tray: 4 distinct solutions on the grid with quarter turns and no flips
      """)
    expect run_command("solve book tray --distinct -n 4 --plain") == all
    expect run_command("solve book tray --distinct -n 3 --plain")
      == prints(0, "{all.stdout.cut_text("# Solution 4").0}# tray: at least 3 distinct solutions")
    expect run_command("solve book tray --distinct").stdout
      .ends_with("\ntray: at least 1 distinct solution\n")
  })
}

test "a stopped search for distinct solutions counts each group that it has met" with scenarios {
  with_tool(() => {
    write_four_halves()
    (steps, found) = each((4, "1 distinct solution"), (10, "2 distinct solutions"))
    command = each("count", "solve --all")
    stopped = run_command("{command} book bar --distinct --max-steps {steps}")
    expect stopped.exit_code == 3
    expect stopped.stdout.ends_with(
      "bar: at least {found}. The search was stopped after {steps} steps.\n"
    )
  })
}

test "the letters repeat after 62 pieces" with scenarios {
  with_tool(() => {
    write_file("book", "{copies(63, "p", rectangle(1, 1))}picture bar {rectangle(63, 1)}")
    lines = run_command("solve book bar --plain").stdout.lines()
    expect lines[1..64].map(line => line.last_bytes(1)).join("")
      == "ABCDEFGHIJKLMNOPQRSTUVWXYZabcdefghijklmnopqrstuvwxyz0123456789A"
  })
}
